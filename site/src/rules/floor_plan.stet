// Where everything is in the store.
import ./geometry { Area, Coordinate, Point }
import ./goods { Grocery, Treat }

pub const width = 1600
pub const height = 900

pub const entrance = at(170, 790)
pub const checkout = area(1330, 735, 1500, 835)
pub const candy_aisle = area(952, 230, 1096, 620)
pub const spill = area(880, 650, 1120, 760)

// Everything stops a cart, but the toddler can see over whatever isn't tall.
pub table Section | sign: Str     | is_tall: Bool {
  produce         | "Produce"     | true
  bakery          | "Bakery"      | true
  deli            | "Deli"        | true
  seafood         | "Seafood"     | true
  dairy           | "Dairy"       | true
  frozen          | "Frozen"      | true
  breakfast       | "Breakfast"   | true
  pantry          | "Pantry"      | true
  candy           | "Candy"       | true
  baby            | "Baby & toys" | true
  drinks          | "Drinks"      | true
  banana_stand    | ""            | false
  apple_stand     | ""            | false
  flowers         | ""            | false
  till            | ""            | false
  exhibit         | ""            | false
}

pub data Fixture { section: Section, area: Area }

pub const fixtures: List<Fixture> = [
  fixture(:produce, 0, 0, 64, 660),
  fixture(:bakery, 64, 0, 420, 64),
  fixture(:deli, 420, 0, 770, 64),
  fixture(:seafood, 770, 0, 1170, 64),
  fixture(:dairy, 1170, 0, 1536, 64),
  fixture(:frozen, 1536, 0, 1600, 660),
  fixture(:breakfast, 436, 230, 512, 620),
  fixture(:pantry, 656, 230, 732, 620),
  fixture(:candy, 876, 230, 952, 620),
  fixture(:candy, 1096, 230, 1172, 620),
  fixture(:baby, 1316, 230, 1392, 620),
  fixture(:drinks, 700, 836, 1060, 900),
  fixture(:banana_stand, 196, 230, 304, 340),
  fixture(:apple_stand, 196, 490, 304, 600),
  fixture(:flowers, 370, 826, 600, 900),
  fixture(:till, 1230, 836, 1520, 900),
  fixture(:exhibit, 664, 65, 760, 106),
  fixture(:exhibit, 964, 65, 1084, 118),
]

pub const shelves = fixtures.filter(it => it.section.is_tall).map(it => it.area)

// He sees over the fruit stands, the flowers, the till and the exhibits, and over nothing else.
claim every placed in fixtures {
  shelves.has(placed.area)
    == (placed.section is not :banana_stand | :apple_stand | :flowers | :till | :exhibit)
}

// Nothing that isn't in the store blocks his view.
claim every shelf in shelves { fixtures.any(it => it.area == shelf) }

// The walls are just outside the picture.
pub const obstacles = fixtures.map(it => it.area) + [
  area(-100, -100, 0, height + 100),
  area(width, -100, width + 100, height + 100),
  area(-100, height, width + 100, height + 100),
]

pub table grocery_place(grocery: Grocery) -> Point {
  :bananas  => at(306, 285)
  :apples   => at(306, 545)
  :broccoli => at(66, 200)
  :carrots  => at(66, 430)
  :bread    => at(330, 66)
  :cheese   => at(540, 66)
  :fish     => at(860, 66)
  :milk     => at(1440, 66)
  :eggs     => at(1240, 66)
  :coffee   => at(514, 340)
  :pasta    => at(734, 320)
  :soup     => at(654, 520)
  :candles  => at(1094, 425)
  :diapers  => at(1314, 490)
  :peas     => at(1534, 540)
}

// This is where a treat stands on a single trip, and on a Monday.
pub table treat_place(treat: Treat) -> Point {
  :balloon    => at(410, 824)
  :cupcake    => at(420, 66)
  :donut      => at(474, 228)
  :cereal     => at(654, 330)
  :cookie     => at(734, 430)
  :lollipop   => at(954, 300)
  :gummy_bear => at(1094, 325)
  :chocolate  => at(954, 440)
  :toffee     => at(1094, 545)
  :dinosaur   => at(1174, 500)
  :duck       => at(1354, 228)
  :ice_cream  => at(1534, 430)
  :soda       => at(780, 834)
  :gumballs   => at(1280, 834)
}

// These are the spots that a treat can be moved to. Three of Monday's are too close to a sign.
pub const treat_spots =
  Treat.all.filter(it => it is not :cookie | :chocolate | :dinosaur).map(treat_place) + spare_spots

const spare_spots: List<Point> = [
  at(66, 540), at(140, 66), at(194, 285), at(230, 488), at(434, 310), at(434, 545), at(514, 580),
  at(694, 228), at(694, 622), at(734, 540), at(874, 335), at(874, 560), at(954, 525), at(954, 610),
  at(980, 834), at(1094, 240), at(1150, 66), at(1174, 290), at(1394, 560), at(1534, 200),
]

pub table Distraction | cry: Str  | at: Point {
  lobsters            | "Lobsta"  | at(1024, 92)
  chickens            | "Chicken" | at(712, 86)
  pinwheel            | "Spinny"  | at(560, 836)
}

fn at(x: Coordinate, y: Coordinate) -> Point { Point { x, y } }

fn area(left: Coordinate, top: Coordinate, right: Coordinate, bottom: Coordinate) -> Area {
  Area { left, top, right, bottom }
}

fn fixture(section: Section, left: Int, top: Int, right: Int, bottom: Int) -> Fixture {
  Fixture { section, area: area(left, top, right, bottom) }
}
