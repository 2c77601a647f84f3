// A week of trips: what each day is like, and what's carried from one to the next.
import json { Json }
import random
import ./craving { Memory }
import ./floor_plan { Distraction }
import ./goods { Grocery, Item, Prices }
import ./layout { Layout }
import ./stars { stars_for }
import ./temper { Mood }
import ./trip { Trip, shopping_list }

pub table Weekday | label: Str  | mood: Mood | prices: Prices {
  monday          | "Monday"    | :rested    | :usual
  tuesday         | "Tuesday"   | :rested    | :usual
  wednesday       | "Wednesday" | :hungry    | :usual
  thursday        | "Thursday"  | :hungry    | :sale
  friday          | "Friday"    | :overtired | :sale
}

// A single trip has no day.
pub fn prices_on(day: Weekday?) -> Prices {
  claim (result == :sale) == (day is some(:thursday | :friday))

  day?.prices else :usual
}

// How a day ended. One that ended in a meltdown has no stars. It keeps the prices of its receipt,
// since a Thursday or a Friday that was saved before there was a sale was charged the usual ones.
pub data Day { basket: List<Item>, stars: Int, ticks: Size, prices: Prices = :usual }
  where 0 <= stars <= 5

// The seed settles each day's list and store, so they're the same after a reload.
pub type Week {
  pub readonly seed: Int,
  pub readonly days: List<Day>,
  pub readonly memories: List<Memory>,
}
  claim @days.size <= 5
  // He brings no craving from before the week, and at most two from yesterday.
  claim @memories.size <= if @days.is_empty() { 0 } else { 2 }

pub Week is Json

pub fn Week.new(seed: Int) -> Week {
  claim result.days.is_empty()

  Week { seed, days: [], memories: [] }
}

// This is the first unfinished day.
pub fn Week.today(self) -> Weekday? {
  // The fourth and fifth days have sale prices, and no other has.
  claim (prices_on(result) == :sale) == (3 <= @days.size <= 4)

  Weekday.all.get(@days.size)
}

pub fn Week.todays_trip(self) -> Trip? {
  claim (result is none) == (@days.size == 5)

  // He wakes with last night's memories, and all else starts afresh.
  claim if result is some(trip) {
    trip.basket.is_empty()
      and trip.ticks == 0
      and trip.temper.percent() == 0
      and (every it in trip.toddler.temptations { it.has_just_woken_with(@memories) })
      and every it: Distraction { trip.toddler.novelty_left(it) == 300 }
  }

  day = try @today()
  Trip.waking_with(@memories, list_on(day, @seed), day.mood, layout_on(day, @seed))
}

// No two days of a week have the same list.
fn list_on(day: Weekday, seed: Int) -> List<Grocery> {
  var rng = random.stream(seed, 0), lists = List<List<Grocery>>()
  while lists.size <= Int(day) {
    list = shopping_list(rng.below(1_000_000))
    if not lists.has(list) { lists.push(list) }
  }

  lists[Int(day)]
}

fn layout_on(day: Weekday, seed: Int) -> Layout {
  var rng = random.stream(seed, 1), layout = Layout {}
  for _ in 0..Int(day) { layout = layout.after_a_night(edit rng) }
  layout
}

// `morning` is the week as it was when the trip began. If it has moved on since, as it can in
// another tab, the trip doesn't count. Returns whether it did.
pub fn Week.end_day(edit self, morning: Week, trip: Trip) -> Bool {
  claim result == (old self == morning and old @days.size < 5 and trip.is_over())
  claim result or identical(self, old self)

  // A day is added once, with the cart and the prices of its receipt, and no other day changes.
  claim if result {
    @days.last() is some(day)
      and @days == old @days + [day]
      and day.basket == trip.basket
      and day.prices == prices_on(morning.today())
      and day.ticks == trip.ticks
      and day.stars == stars_for(trip).size
      and (day.stars > 0) == trip.has_paid
      and @memories == trip.toddler.memories()
      and @seed == old @seed
  }

  // The same morning can never be counted again.
  claim if result { self != morning }

  if self != morning or @today() is none or not trip.is_over() { return false }
  @days.push(Day {
    basket: trip.basket,
    stars: stars_for(trip).size,
    ticks: trip.ticks,
    prices: prices_on(@today()),
  })

  @memories = trip.toddler.memories()
  true
}
