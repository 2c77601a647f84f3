// These draw the receipt outside a page, so they can try many carts without driving to each thing.
import html
import ../rules/autopilot { shop_with_a_second_try }
import ../rules/cart { Steering }
import ../rules/goods { Grocery, Item, Treat }
import ../rules/headings { facing_west }
import ../rules/trip { fetch, morning, park, run, run_until, trip_for }
import ../rules/vector { Vector }
import ../rules/week { melt_down, prices_on, start_day, week_on }

// The text of each row in one part of the receipt.
fn printed(trip: Trip, part: Str, prices: Prices = :usual) -> List<Text> {
  var rows = List<Text>(), is_inside = false
  for token in html.tokens(Printout.html(trip, prices).text()) {
    match token {
      :start(tag) if tag.name == "ul" => is_inside = tag.get("aria-label") == part
      :end("ul") => is_inside = false
      :start(tag) if is_inside and tag.name == "li" => rows.push("")
      :text(text) if is_inside => rows[rows.size - 1].add(text)
      else => {}
    }
  }

  rows
}

// This is whatever comes after the words "You saved", if the receipt has them.
fn printed_saving(trip: Trip, prices: Prices) -> Text? {
  rest = try Printout.html(trip, prices).text().cut_text("You saved ").1
  rest.cut('<').0
}

fn trip_with(items: [Item]) -> Trip {
  var trip = trip_for(Grocery.all, :rested)
  for item in items { fetch(edit trip, item) }
  trip
}

fn row(label: Str, cents: Int) -> Text { "{label} ${cents / 100}.{(cents % 100).zero_pad(2)}" }

fn rows_for(items: [Item], percent: Int) -> List<Text> {
  items.map(it => row(it.label(), (it.price().units * percent + 50) / 100))
}

fn cents_in(line: Str) -> Int {
  (line.cut('$').1 else "").replace(".", "").to_int() else panic("there's no price in {line}")
}

test "the printed lines match any cart, and add up to the printed total" (items: List<Item>) {
  trip = trip_with(items)
  (prices, percent) = each((Prices.usual, 100), (Prices.sale, 60))
  purchases = printed(trip, "Purchases", prices: prices)
  grabbed = printed(trip, "Secretly grabbed", prices: prices)
  groceries = rows_for(trip.basket.filter(it => it is :grocery(_)), 100)
  treats = rows_for(trip.basket.filter(it => it is :treat(_)), percent)
  expect purchases == if groceries.is_empty() { ["None"] } else { groceries }
  expect grabbed == if treats.is_empty() { ["None"] } else { treats }

  subtotal = (purchases + grabbed).filter(it => it != "None").sum(it => cents_in(it))
  tax = (grabbed.filter(it => it != "None").sum(it => cents_in(it)) * 8 + 50) / 100
  expect printed(trip, "Sums", prices: prices)
    == [row("Subtotal", subtotal), row("Treat tax 8%", tax), row("Total", subtotal + tax)]

  saving = printed_saving(trip, prices)
  if prices == :usual or treats.is_empty() {
    expect saving is none
  } else {
    expect saving.map(it => cents_in(it)) == trip.basket.sum(it => it.price().units) - subtotal
  }
}

test "one of everything in the store is printed with its own name and price" {
  trip = trip_with(Grocery.all.map(it => Item.grocery(it)) + Treat.all.map(it => Item.treat(it)))
  expect printed(trip, "Purchases") == [
    "Bananas $1.87", "Apples $4.29", "Broccoli $2.49", "Carrots $1.69", "Bread $3.79",
    "Cheese $5.46", "Fish $9.13", "Milk $3.59", "Eggs $4.19", "Coffee $11.99", "Pasta $1.39",
    "Soup $2.15", "Candles $2.99", "Diapers $18.49", "Peas $1.95",
  ]
  expect printed(trip, "Secretly grabbed") == [
    "Balloon $4.99", "Cupcake $2.75", "Donut $1.29", "Sugar Comets $5.79", "Cookie $1.99",
    "Lollipop $0.89", "Gummy bear $3.49", "Chocolate $2.39", "Toffee $0.65", "Dinosaur $12.99",
    "Rubber duck $3.25", "Ice cream $4.49", "Soda $1.79", "Gumballs $0.75",
  ]
  expect printed(trip, "Sums") == ["Subtotal $122.96", "Treat tax 8% $3.80", "Total $126.76"]

  expect printed(trip, "Purchases", prices: :sale) == printed(trip, "Purchases")
  expect printed(trip, "Secretly grabbed", prices: :sale) == [
    "Balloon $2.99", "Cupcake $1.65", "Donut $0.77", "Sugar Comets $3.47", "Cookie $1.19",
    "Lollipop $0.53", "Gummy bear $2.09", "Chocolate $1.43", "Toffee $0.39", "Dinosaur $7.79",
    "Rubber duck $1.95", "Ice cream $2.69", "Soda $1.07", "Gumballs $0.45",
  ]
  expect printed(trip, "Sums", prices: :sale)
    == ["Subtotal $103.92", "Treat tax 8% $2.28", "Total $106.20"]
  expect printed_saving(trip, :sale) == "$19.04"
}

// Returns the time at which he reached the brink.
fn provoke(edit trip: Trip, steering: Steering = Steering {}) -> Text {
  run_until(edit trip, it => it.temper.percent() >= 70, steering: steering)
  clock(trip.ticks)
}

fn calm_down_by_the_door(edit trip: Trip) {
  park(edit trip, 170.0, 780.0, facing_west)
  run_until(edit trip, it => it.temper.percent() < 50)
}

test "every near tantrum is printed in order, with its own cause and time" {
  var trip = trip_for([:milk], :rested)
  park(edit trip, 825.0, 430.0, facing_west)
  denied = provoke(edit trip)

  calm_down_by_the_door(edit trip)
  dizzy = provoke(edit trip, steering: Steering { twist: 1.0 })
  turns = (trip.cart.heading.to_degrees() / 360.0).floor().to_int_clamped()

  calm_down_by_the_door(edit trip)
  var crashes = 0
  while trip.temper.percent() < 70 {
    park(edit trip, 120.0, 780.0, facing_west)
    crashes += 1
    run_until(edit trip, it => it.crashes == crashes, steering: Steering {
      push: Vector { x: -1.0 },
    })
  }

  crashed = clock(trip.ticks)
  calm_down_by_the_door(edit trip)
  bored = provoke(edit trip)
  run_until(edit trip, it => it.temper.percent() == 100)
  end = clock(trip.ticks)

  expect Set.of([denied, dizzy, crashed, bored, end]).size == 5
  expect printed(trip, "Near tantrums") == [
    "Cookie denied {denied}",
    "One spin too many {dizzy}",
    "Your driving {crashed}",
    "Sheer boredom {bored}",
  ]
  expect printed(trip, "Meltdown") == ["Sheer boredom {end}"]
  expect printed(trip, "Driving")
    == ["Time in store {end}", "Pirouettes {turns}", "Crashes {crashes}"]
  expect Printout.html(trip, :usual).text().contains("Have you tried our delivery?")
}

test "a calm trip's receipt has no near tantrums and no meltdown" {
  var trip = trip_for([], :rested)
  park(edit trip, 1420.0, 780.0, facing_west)
  run_until(edit trip, it => it.has_paid)
  expect printed(trip, "Near tantrums") == ["None"] and printed(trip, "Meltdown") == []
  expect printed(trip, "Driving") == ["Time in store 0:02", "Pirouettes 0", "Crashes 0"]
  expect Printout.html(trip, :usual).text().contains("Thank you. Come again!")
}

test "a near tantrum or a meltdown is blamed on a treat that was gone, which isn't charged for" {
  (percent, part) = each((60, "Near tantrums"), (90, "Meltdown"))
  var trip = morning(:overtired, [:donut], [(:donut, 1394, 560)])
  run_until(edit trip, it => it.temper.percent() >= percent)
  park(edit trip, 474.0, 170.0, facing_west)
  run(edit trip, 36)
  expect printed(trip, part) == ["Donut was gone {clock(trip.ticks)}"]
  expect printed(trip, "Secretly grabbed") == ["None"]
}

test "a meltdown on Friday is charged the sale prices" {
  week = week_on(:friday, 1)
  var trip = start_day(week)
  expect trip.list.has(:milk)
  for item in [Item.grocery(:milk), :treat(:duck), :treat(:toffee), :treat(:gumballs)] {
    fetch(edit trip, item)
  }

  melt_down(edit trip)
  prices = prices_on(week.today())
  expect printed(trip, "Purchases", prices: prices) == ["Milk $3.59"]
  expect printed(trip, "Secretly grabbed", prices: prices)
    == ["Rubber duck $1.95", "Toffee $0.39", "Gumballs $0.45"]
  expect printed(trip, "Sums", prices: prices)
    == ["Subtotal $6.38", "Treat tax 8% $0.22", "Total $6.60"]
  expect printed_saving(trip, prices) == "$1.86"
}

test "a paid Thursday with nothing grabbed has the usual prices, no tax and no saving" {
  week = week_on(:thursday, 0)
  var trip = start_day(week)
  shop_with_a_second_try(edit trip)
  prices = prices_on(week.today())
  expect trip.has_paid and trip.basket.size == 9 and prices == :sale
  expect printed(trip, "Purchases", prices: prices) == rows_for(trip.basket, 100)
  expect printed(trip, "Sums", prices: prices)[1] == "Treat tax 8% $0.00"
  expect printed_saving(trip, prices) is none
}
