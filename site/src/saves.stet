// What the browser keeps of the player's shopping: the single-trip records, the unfinished week and
// the best week. Each has a slot of its own, so that damage to one doesn't cost the others.
import storage
import ./rules/records { Record, Records, StarCount }
import ./rules/stars { stars_for }
import ./rules/statement { BestWeek, Statement }
import ./rules/trip { Trip }
import ./rules/week { Week }

live saved_records = storage.slot("candy-aisle-records", Records {})
pub live records = @saved_records.value

live saved_week = storage.slot<Week?>("candy-aisle-week", none)
pub live unfinished_week = @saved_week.value

live saved_best_week = storage.slot("candy-aisle-best-week", BestWeek {})
pub live best_week = @saved_best_week.value.score

// Saves a single trip if it's the best yet in its mood, and returns whether it was.
pub fn offer_record(trip: Trip) -> Bool {
  count = StarCount.of(stars_for(trip).size) else return false
  record = Record { mood: trip.temper.mood, stars: count, ticks: trip.ticks }
  @saved_records.change(it => it.offer(record))
}

pub fn replace_week(take week: Week) { @saved_week.set(week) }
pub fn erase_week() { @saved_week.set(none) }

// Another tab may have changed the week without this one hearing of it yet.
pub fn read_week_again() { @saved_week.read_again() }

// Adds a day to the week, and after Friday's, offers that as the best week. Returns whether the day
// counted.
pub fn end_day(morning: Week, trip: Trip) -> Bool {
  has_counted = @saved_week.change(it => edit it is some(week) and week.end_day(morning, trip))
  if has_counted and @saved_week.value is some(week) and week.today() is none {
    statement = Statement(week.days)
    @saved_best_week.change(it => it.offer(statement))
  }

  has_counted
}
