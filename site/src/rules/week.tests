import ./autopilot { Turning, shop, shop_with_a_second_try }
import ./cart { Steering }
import ./craving { Temptation }
import ./floor_plan { Distraction, treat_place }
import ./geometry { Point }
import ./goods { Treat }
import ./headings { facing_north, facing_west }
import ./trip { fetch, park, park_facing, run, run_until }

pub fn start_day(week: Week) -> Trip { week.todays_trip() else panic("the week is over") }

// In the corner by the door he can see no treats, and spinning there soon ends the day.
pub fn melt_down(edit trip: Trip) {
  park(edit trip, 48.0, 850.0, facing_west)
  run_until(edit trip, it => it.is_over(), steering: Steering { twist: 1.0 })
}

pub fn finish(edit week: Week, trip: Trip) { expect week.end_day(copy week, trip) }

// The week once these days have ended. He wakes craving these treats where they stood the day
// before.
pub fn week_after(days: [Day], seed: Int = 0, cravings: [Treat] = []) -> Week {
  yesterday = layout_on(Weekday.all[max(days.size - 1, 0)], seed)
  memories = cravings.map(treat => Memory { treat, at: yesterday.place(treat), ticks_seen: 42 })
  Week { seed, days, memories }
}

// A day on which the parent bought milk, and he grabbed these treats.
pub fn ended_day(stars: Int, seconds: Size, treats: [Treat] = []) -> Day {
  basket = [Item.grocery(:milk)] + treats.map(it => Item.treat(it))
  Day { basket, stars, ticks: seconds * 60 + 59 }
}

// This skips to a day, with nothing bought or earned before it.
pub fn week_on(day: Weekday, seed: Int, cravings: [Treat] = []) -> Week {
  blank = Day { basket: [], stars: 0, ticks: 0 }
  week_after(List.filled(Int(day), blank), seed: seed, cravings: cravings)
}

// It begins with $7.77 overspent.
pub fn overspent_friday(cravings: [Treat] = []) -> Week {
  days = [
    ended_day(5, 40, treats: [:donut, :lollipop]),
    ended_day(5, 61, treats: [:donut]),
    ended_day(5, 9, treats: [:dinosaur]),
    ended_day(4, 30),
  ]
  week_after(days, cravings: cravings)
}

// On each of the days so far, he grabbed everything in the store.
pub fn spendthrift_week(days: Size, cravings: [Treat] = []) -> Week {
  basket = Grocery.all[..9].map(it => Item.grocery(it)) + Treat.all.map(it => Item.treat(it))
  week_after(List.filled(days, Day { basket, stars: 2, ticks: 14_000 }), cravings: cravings)
}

pub fn seed_that_puts(treat: Treat, day: Weekday, x: Int, y: Int) -> Int {
  var seed = 0
  while layout_on(day, seed).place(treat) != Point { x, y } { seed += 1 }
  seed
}

fn feelings_for(trip: Trip, treat: Treat) -> Temptation { trip.toddler.temptations[Int(treat)] }
fn strength(trip: Trip, treat: Treat) -> Int { feelings_for(trip, treat).strength() }

fn stare_at(edit trip: Trip, treat: Treat, ticks: Int) {
  if treat == :duck {
    // From straight in front of it, he'd see the ice cream too.
    park(edit trip, 1420.0, 170.0, -0.7)
  } else {
    park_facing(edit trip, trip.toddler.layout.place(treat))
  }

  run(edit trip, ticks)
}

test "a week is five days, each with its own mood and list, and a meltdown ends only one" (
  seed: Int,
) {
  var week = Week(seed), trips = List<Trip>()
  while week.todays_trip() is some(fresh) {
    var trip = copy fresh
    trips.push(fresh)
    melt_down(edit trip)
    finish(edit week, trip)
  }

  expect trips.map(it => it.temper.mood) == [:rested, :rested, :hungry, :hungry, :overtired]
  expect week.days.map(it => it.prices) == [:usual, :usual, :usual, :sale, :sale]
  expect Set.of(trips.map(it => it.list)).size == 5
  expect trips.all(it => Set.of(it.list).size == 9 and it.list.has(:candles))
  expect week.days.map(it => it.stars) == [0, 0, 0, 0, 0]

  stores = trips.map(trip => trip.toddler.temptations.map(it => it.at))
  expect stores[0] == Treat.all.map(treat_place)
  for day in 1..5 {
    expect stores[day].count(spot => not stores[day - 1].has(spot)) >= 8
  }
}

test "no two weeks have the same Tuesday" {
  stores = List.filled_by(100, seed => Treat.all.map(it => layout_on(:tuesday, seed).place(it)))
  expect Set.of(stores).size == 100
}

test "after Monday's meltdown he wakes with just his two strongest cravings, and all else afresh" {
  var week = Week(0), monday = start_day(week)
  park(edit monday, 1024.0, 180.0, facing_north)
  run(edit monday, 100)
  fetch(edit monday, :treat(:gumballs))
  park(edit monday, 48.0, 850.0, facing_west)
  run_until(edit monday, it => it.temper.percent() == 97)
  for (treat, ticks) in [(Treat.duck, 42), (:soda, 49), (:cookie, 42), (:donut, 42)] {
    stare_at(edit monday, treat, ticks)
  }

  // With four cravings, he has 21 ticks of patience left when he turns to the balloon.
  park(edit monday, 48.0, 850.0, facing_west)
  run_until(edit monday, it => it.temper.boredom >= 100_000 - 21 * 15)
  stare_at(edit monday, :balloon, 21)
  expect monday.is_over() and feelings_for(monday, :balloon).feeling == :curious(126)
  (donut, cookie, soda, duck) = (
    strength(monday, :donut),
    strength(monday, :cookie),
    strength(monday, :soda),
    strength(monday, :duck),
  )
  expect donut > cookie and cookie == soda and soda > duck > 0

  finish(edit week, monday)
  tuesday = start_day(week)
  expect week.days.map(it => it.stars) == [0]
    and tuesday.temper.fuss() == 0
    and tuesday.basket == []
  for it in tuesday.toddler.temptations {
    expect it.feeling == if it.treat is :donut | :cookie { :craving(400) } else { :curious(0) }
  }

  expect Distraction.all.all(it => tuesday.toddler.novelty_left(it) == 300)
}

test "a craving that he never sees on Tuesday is still at Monday's place on Wednesday" {
  var week = Week(0)
  for day in [Weekday.monday, :tuesday] {
    var trip = start_day(week)
    if day == :monday { stare_at(edit trip, :duck, 42) }
    expect feelings_for(trip, :duck).is_misremembered() == (day == :tuesday)
    melt_down(edit trip)
    finish(edit week, trip)
  }

  expect start_day(week).toddler.cravings().map(it => (it.treat, it.remembered_at))
    == [(:duck, Point { x: 1354, y: 228 })]
}

test "a day counts once, when it's over, and only in the week that it began in" {
  var week = Week(0), other = Week(1), trip = start_day(week)
  monday = copy week
  expect not week.end_day(monday, trip)
  melt_down(edit trip)
  expect week.end_day(monday, trip) and not week.end_day(monday, trip) and week.days.size == 1
  expect not other.end_day(monday, trip) and other == Week(1)
}

test "a careful shopper can finish any day, whatever he wakes up craving" (
  seed: Int,
  day: Weekday,
  one: Treat,
  other: Treat,
) {
  set_time_limit(120s)
  var trip = start_day(week_on(day, seed, cravings: if day == :monday { [] } else { [one, other] }))
  shop_with_a_second_try(edit trip)
  expect trip.has_paid
}

// This gives his cravings and grabs, and then his fuss, the ticks and the stars.
fn outcome(day: Weekday, seed: Int, turning: Turning) -> (Text, Text, Int, Int, Int) {
  var trip = start_day(week_on(day, seed, cravings: [:balloon, :soda]))
  shop(edit trip, turning)
  cravings = trip.toddler.cravings().map(it => it.treat.name).join(" ")
  grabs = trip.basket.filter(it => it is :treat(_)).map(it => it.label()).join(", ")
  (cravings, grabs, trip.temper.fuss(), trip.ticks, stars_for(trip).size)
}

test "the same driving ends Thursday and Friday just as it did before there was a sale" {
  expect outcome(:thursday, 0, :never_turn)
    == (
      "cupcake chocolate cookie lollipop gummy_bear dinosaur soda",
      "Balloon, Sugar Comets",
      84_592,
      1901,
      2,
    )
  expect outcome(:thursday, 2, :turn_away) == ("balloon cookie soda", "", 11_112, 2293, 4)
  expect outcome(:friday, 3, :never_turn)
    == ("cookie gumballs donut soda", "Balloon", 100_000, 1158, 0)
  expect outcome(:friday, 3, :turn_away) == ("soda", "Balloon", 33_178, 2157, 3)
}
