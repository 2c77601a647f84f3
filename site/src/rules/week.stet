// A week of trips: what each day is like, and what's carried from one to the next.
import json { Json }
import random
import ./craving { Memory }
import ./goods { Grocery, Item }
import ./layout { Layout }
import ./stars { stars_for }
import ./temper { Mood }
import ./trip { Trip, shopping_list }

pub table Weekday | label: Str  | mood: Mood {
  monday          | "Monday"    | :rested
  tuesday         | "Tuesday"   | :rested
  wednesday       | "Wednesday" | :hungry
  thursday        | "Thursday"  | :hungry
  friday          | "Friday"    | :overtired
}

// How a day ended. One that ended in a meltdown has no stars.
pub data Day { basket: List<Item>, stars: Int, ticks: Size } where 0 <= stars <= 5

// The seed settles each day's list and store, so they're the same after a reload.
pub type Week {
  pub readonly seed: Int,
  pub readonly days: List<Day>,
  pub readonly memories: List<Memory>,
}
  claim @days.size <= 5
  // He brings no craving from before the week, and at most two from yesterday.
  claim @memories.size <= if @days.is_empty() { 0 } else { 2 }

pub Week is Json

pub fn Week.new(seed: Int) -> Week {
  claim result.days.is_empty()

  Week { seed, days: [], memories: [] }
}

// This is the first unfinished day.
pub fn Week.today(self) -> Weekday? { Weekday.all.get(@days.size) }

pub fn Week.todays_trip(self) -> Trip? {
  day = try @today()
  Trip.waking_with(@memories, list_on(day, @seed), day.mood, layout_on(day, @seed))
}

// No two days of a week have the same list.
fn list_on(day: Weekday, seed: Int) -> List<Grocery> {
  var rng = random.stream(seed, 0), lists = List<List<Grocery>>()
  while lists.size <= Int(day) {
    list = shopping_list(rng.below(1_000_000))
    if not lists.has(list) { lists.push(list) }
  }

  lists[Int(day)]
}

fn layout_on(day: Weekday, seed: Int) -> Layout {
  var rng = random.stream(seed, 1), layout = Layout {}
  for _ in 0..Int(day) { layout = layout.after_a_night(edit rng) }
  layout
}

// `morning` is the week as it was when the trip began. If it has moved on since, as it can in
// another tab, the trip doesn't count. Returns whether it did.
pub fn Week.end_day(edit self, morning: Week, trip: Trip) -> Bool {
  if self != morning or @today() is none or not trip.is_over() { return false }
  @days.push(Day { basket: trip.basket, stars: stars_for(trip).size, ticks: trip.ticks })
  @memories = trip.toddler.memories()
  true
}
