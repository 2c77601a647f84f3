// Everything that the store sells.

pub type Usd = Decimal(2)

// The things that a parent comes for.
pub table Grocery | label: Str | price: Usd {
  bananas         | "Bananas"  | 1.87
  apples          | "Apples"   | 4.29
  broccoli        | "Broccoli" | 2.49
  carrots         | "Carrots"  | 1.69
  bread           | "Bread"    | 3.79
  cheese          | "Cheese"   | 5.46
  fish            | "Fish"     | 9.13
  milk            | "Milk"     | 3.59
  eggs            | "Eggs"     | 4.19
  coffee          | "Coffee"   | 11.99
  pasta           | "Pasta"    | 1.39
  soup            | "Soup"     | 2.15
  candles         | "Candles"  | 2.99
  diapers         | "Diapers"  | 18.49
  peas            | "Peas"     | 1.95
}

// The things that a toddler screams for, and what he calls them.
pub table Treat | label: Str     | cry: Str  | price: Usd {
  balloon       | "Balloon"      | "Bloon"   | 4.99
  cupcake       | "Cupcake"      | "Cake"    | 2.75
  donut         | "Donut"        | "Doh-doh" | 1.29
  cereal        | "Sugar Comets" | "Comets"  | 5.79
  cookie        | "Cookie"       | "Tookie"  | 1.99
  lollipop      | "Lollipop"     | "Wolly"   | 0.89
  gummy_bear    | "Gummy bear"   | "Bear"    | 3.49
  chocolate     | "Chocolate"    | "Choklit" | 2.39
  toffee        | "Toffee"       | "Candy"   | 0.65
  dinosaur      | "Dinosaur"     | "Rawr"    | 12.99
  duck          | "Rubber duck"  | "Ducky"   | 3.25
  ice_cream     | "Ice cream"    | "I-keem"  | 4.49
  soda          | "Soda"         | "Fizzy"   | 1.79
  gumballs      | "Gumballs"     | "Gum"     | 0.75
}

pub type Item = grocery(Grocery) | treat(Treat)

pub fn Item.label(self) -> Str {
  match self {
    :grocery(grocery) => grocery.label
    :treat(treat) => treat.label
  }
}

pub fn Item.price(self) -> Usd {
  match self {
    :grocery(grocery) => grocery.price
    :treat(treat) => treat.price
  }
}

pub const sale_percent = 40

pub type Prices = usual | sale

pub fn Item.price_at(self, prices: Prices) -> Usd {
  // In the sale, a treat costs 60% of its usual price, to the nearest cent. Nothing else changes.
  claim if prices == :sale and self is :treat(_) {
    -50 < result.units * 100 - @price().units * 60 <= 50
  } else {
    result == @price()
  }

  // A sale never makes anything dearer, or gives it away.
  claim 0 < result.units <= @price().units

  if prices == :usual or self is :grocery(_) { return @price() }
  Usd.units((@price().units * (100 - sale_percent) + 50).floor_div(100))
}
