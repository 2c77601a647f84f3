// The trip that's being played, which is a single trip or a day of a week, and what the page shows
// of it.
import ./rules/cart { Steering }
import ./rules/expression { expression_on }
import ./rules/receipt { ring_up }
import ./rules/statement { Statement }
import ./rules/temper { Mood }
import ./rules/trip { Trip }
import ./rules/week { Week, Weekday, prices_on }

// `morning` is the week as it was when the day's trip began.
pub data Today { weekday: Weekday, morning: Week }

// This is none on a single trip.
pub var today: Today? = none

// These two settle a single trip. A week's day has a mood and a list of its own.
pub var chosen_mood = Mood.rested
var list_seed = new_seed()

pub var trip = Trip(@list_seed, @chosen_mood)
pub live still_needed = @trip.still_needed()
pub live face = expression_on(@trip)
pub live fuss = @trip.temper.percent()

// A day doesn't begin until the player steers.
pub live is_waiting = @today is not none and @trip.ticks == 0

pub live prices = prices_on(@today?.weekday)

pub live money_left = Statement(@today?.morning.days else []).money_left
  - ring_up(@trip.basket, @prices).treats_with_tax()

pub fn new_seed() -> Int { Random.below(1_000_000) }

pub fn choose_mood(mood: Mood) {
  @chosen_mood = mood
  begin_single_trip()
}

pub fn choose_new_list() {
  @list_seed = new_seed()
  begin_single_trip()
}

pub fn begin_single_trip() {
  @today = none
  @trip = Trip(@list_seed, @chosen_mood)
}

pub fn begin_day(take week: Week) {
  (some(weekday), some(fresh)) = (week.today(), week.todays_trip()) else panic("the week is over")
  @today = Today { weekday, morning: week }
  @trip = fresh
}

pub fn tick(steering: Steering) { @trip.tick(steering) }
