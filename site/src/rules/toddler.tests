import ./floor_plan { treat_place }

fn gaze_at(target: Point, x: Int, y: Int) -> Gaze { Gaze { eye: Point { x, y }, ahead: target } }

fn stare(edit toddler: Toddler, gaze: Gaze, ticks: Int) {
  for _ in 0..ticks { toddler.look(gaze) }
}

fn stretch(edit toddler: Toddler, seat: Point, ticks: Int) -> List<Treat> {
  var grabbed = List<Treat>()
  for _ in 0..ticks {
    if toddler.reach(seat) is some(:got(treat)) { grabbed.push(treat) }
  }

  grabbed
}

const by_the_cookies = gaze_at(treat_place(:cookie), 800, 430)

test "he craves the cookies in his aisle, and not the cereal behind them" {
  var toddler = Toddler()
  stare(edit toddler, by_the_cookies, 600)
  expect by_the_cookies.sees(treat_place(:cereal), [])
  expect toddler.cravings().map(it => it.treat) == [:cookie]
}

test "each aisle's shelf hides the treat on its far side" {
  (treat, x, y) = each(
    (Treat.cereal, 380, 330),
    (Treat.cookie, 590, 430),
    (Treat.chocolate, 820, 440),
    (Treat.dinosaur, 1030, 500),
    (Treat.dinosaur, 1450, 500),
    (Treat.ice_cream, 1260, 430),
  )
  gaze = gaze_at(treat_place(treat), x, y)
  expect gaze.sees(treat_place(treat), [])

  var toddler = Toddler()
  stare(edit toddler, gaze, 600)
  expect not toddler.in_view.has(treat) and not toddler.cravings().any(it => it.treat == treat)
}

test "he sees the balloon over the flowers" {
  var toddler = Toddler()
  stare(edit toddler, gaze_at(treat_place(:balloon), 330, 870), 342)
  expect toddler.cravings().map(it => it.treat) == [:balloon]
}

test "he grabs a craving once, after an unbroken stretch" {
  var toddler = Toddler()
  expect stretch(edit toddler, by_the_cookies.eye, 100) == []
  stare(edit toddler, by_the_cookies, 42)
  expect stretch(edit toddler, by_the_cookies.eye, 35) == []
  expect stretch(edit toddler, Point { x: 820, y: 430 }, 1) == []
  expect stretch(edit toddler, by_the_cookies.eye, 35) == []
  expect stretch(edit toddler, by_the_cookies.eye, 100) == [:cookie]
  expect toddler.cravings().is_empty()
}

test "switching to a stronger craving starts his stretch again, and so does switching back" {
  between = Point { x: 1024, y: 312 }
  var toddler = Toddler()
  stare(edit toddler, Gaze { eye: between, ahead: treat_place(:lollipop) }, 42)
  expect stretch(edit toddler, between, 35) == []

  stare(edit toddler, Gaze { eye: between, ahead: treat_place(:gummy_bear) }, 42)
  expect toddler.cravings().map(it => it.treat) == [:gummy_bear, :lollipop]
  for treat in [Treat.gummy_bear, :lollipop] {
    expect stretch(edit toddler, between, 35) == []
    expect stretch(edit toddler, between, 1) == [treat]
  }
}

test "he pines for a craving that's behind him, until it's far away" {
  var toddler = Toddler()
  stare(edit toddler, by_the_cookies, 42)
  expect toddler.longings(by_the_cookies.eye) == [Trouble { cause: :treat(:cookie), size: 55 }]
  stare(edit toddler, gaze_at(Point { x: 900, y: 430 }, 800, 430), 1)
  expect toddler.longings(by_the_cookies.eye) == [Trouble { cause: :treat(:cookie), size: 21 }]
  expect toddler.longings(Point { x: 800, y: 600 }) == []
}

test "the lobsters keep his eyes off the candy for five seconds, and then never again" {
  var toddler = Toddler()
  up_the_aisle = gaze_at(Distraction.lobsters.at, 1024, 420)
  stare(edit toddler, up_the_aisle, 300)
  expect toddler.watching == :lobsters and toddler.in_view.is_empty()
  stare(edit toddler, up_the_aisle, 1)
  expect toddler.watching is none and toddler.in_view == [:lollipop, :gummy_bear]
}

test "each distraction holds him for five seconds in all, however they're split up" {
  (distraction, y) =
    each((Distraction.lobsters, 180), (Distraction.chickens, 180), (Distraction.pinwheel, 760))
  toward = gaze_at(distraction.at, distraction.at.x, y)
  var toddler = Toddler()
  for _ in 0..3 {
    stare(edit toddler, toward, 100)
    expect toddler.watching == distraction
    stare(edit toddler, by_the_cookies, 600)
    expect toddler.watching is none
  }

  stare(edit toddler, toward, 1)
  expect toddler.watching is none
}

test "a distraction behind a shelf doesn't hold him" {
  var toddler = Toddler()
  gaze = gaze_at(Distraction.lobsters.at, 840, 330)
  stare(edit toddler, gaze, 1)
  expect gaze.sees(Distraction.lobsters.at, []) and toddler.watching is none
}

test "he doesn't pine while he's distracted" {
  var toddler = Toddler()
  toward_the_lobsters = gaze_at(Distraction.lobsters.at, 1040, 300)
  stare(edit toddler, gaze_at(treat_place(:lollipop), 1040, 300), 42)
  stare(edit toddler, toward_the_lobsters, 300)
  expect toddler.longings(toward_the_lobsters.eye) == []
  stare(edit toddler, toward_the_lobsters, 1)
  expect toddler.longings(toward_the_lobsters.eye)
    == [Trouble { cause: :treat(:lollipop), size: 14 }]
}

test "he goes to bed with his two strongest cravings, or all if fewer, and ties go by the catalog" {
  var toddler = Toddler()
  expect toddler.memories() == []
  stare(edit toddler, gaze_at(treat_place(:soda), 780, 760), 42)
  expect toddler.memories() == [Memory { treat: :soda, at: treat_place(:soda), ticks_seen: 42 }]

  // The soda and then the cookie fade as far as they can, and the duck is stronger than both.
  stare(edit toddler, by_the_cookies, 42)
  stare(edit toddler, gaze_at(treat_place(:duck), 1420, 170), 400)
  expect toddler.memories().map(it => it.treat) == [:duck, :cookie]
}
