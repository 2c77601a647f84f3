// The trip that's being played, and the loop that moves it on.
import storage
import ./controls
import ./rules/cart { Cart, Steering }
import ./rules/cues { cues_between }
import ./rules/expression { expression_on }
import ./rules/receipt { ring_up }
import ./rules/records { Record, Records, StarCount }
import ./rules/stars { stars_for }
import ./rules/statement { BestWeek, Statement }
import ./rules/temper { Mood }
import ./rules/ticks { ticks_per_second }
import ./rules/trip { Trip }
import ./rules/week { Week, prices_on }
import ./sound

const tick_ms = 1000.0 / F64(ticks_per_second)

// After a longer stall than this, the game slows down rather than skipping ahead.
const longest_frame_ms = 100.0

pub type Phase = welcome | shopping | paused | leaving | finished | statement(Statement)

pub var phase = Phase.welcome
pub var mood = Mood.rested
var seed = new_seed()
pub var trip = Trip(@seed, @mood)
pub live still_needed = @trip.still_needed()
pub live face = expression_on(@trip)
pub live fuss = @trip.temper.percent()

live saved_records = storage.slot("candy-aisle-records", Records {})
pub live bests = @saved_records.value
pub var is_new_best = false

live saved_best_week = storage.slot("candy-aisle-best-week", BestWeek {})
pub live best_week = @saved_best_week.value.score

// A week is saved until its statement has been seen. It has a slot of its own, so that damage to it
// costs no records.
live saved_week = storage.slot<Week?>("candy-aisle-week", none)
pub live unfinished_week = @saved_week.value

// This is the week as it was when today's trip began. A single trip has none.
var morning: Week? = none
pub live today = @morning?.today()
pub live is_waiting = @today is not none and @trip.ticks == 0
pub live prices = prices_on(@today)

pub live money_left =
  Statement(@morning?.days else []).money_left - ring_up(@trip.basket, @prices).treats_with_tax()

pub var is_uncounted = false

// Frames fall between ticks, so the cart is drawn part of the way from where it last was.
var previous_cart = @trip.cart
var spare_ms = 0.0
pub live drawn_cart = blend(@previous_cart, @trip.cart, @spare_ms / tick_ms)

fn blend(from: Cart, to: Cart, share: F64) -> Cart {
  Cart {
    ..to,
    position: from.position + (to.position - from.position) * share,
    heading: from.heading + (to.heading - from.heading) * share,
  }
}

fn new_seed() -> Int { Random.below(1_000_000) }

fn return_to_entrance() {
  @morning = none
  set_out(Trip(@seed, @mood))
}

fn set_out(take fresh: Trip) {
  @trip = fresh
  @previous_cart = @trip.cart
  @spare_ms = 0.0
}

pub fn choose_mood(chosen: Mood) {
  @mood = chosen
  return_to_entrance()
}

pub fn new_trip() {
  @seed = new_seed()
  return_to_entrance()
  @phase = :welcome
}

pub fn start() {
  return_to_entrance()
  resume()
}

pub fn start_week() {
  @saved_week.set(Week(new_seed()))
  continue_week()
}

pub fn continue_week() {
  @saved_week.read_again()
  week = @saved_week.value else return new_trip()
  if week.todays_trip() is some(fresh) {
    @morning = week
    set_out(fresh)
    resume()
  } else {
    @phase = :statement(Statement(week.days))
    @saved_week.set(none)
  }
}

pub fn pause() {
  if @phase == :shopping { @phase = :paused }
}

// A key that was let go in a dialog or in another window may never have been reported.
pub fn resume() {
  controls.release_all()
  sound.wake()
  @phase = :shopping
}

task play {
  run while @phase == :shopping

  var last_frame = await Window.next_frame()
  while not @trip.is_over() {
    now = await Window.next_frame()
    advance(min(now - last_frame, longest_frame_ms))
    last_frame = now
  }

  @is_new_best = @morning is none and save_if_best()
  @is_uncounted = @morning is some(morning) and not save_day(morning, @trip)
  @phase = :leaving
}

fn save_if_best() -> Bool {
  count = StarCount.of(stars_for(@trip).size) else return false
  record = Record { mood: @mood, stars: count, ticks: @trip.ticks }
  @saved_records.change(it => it.offer(record))
}

// Returns whether the day counted.
fn save_day(began: Week, ended: Trip) -> Bool {
  if not @saved_week.change(it => edit it is some(week) and week.end_day(began, ended)) {
    return false
  }

  if @saved_week.value is some(week) and week.today() is none {
    statement = Statement(week.days)
    @saved_best_week.change(it => it.offer(statement))
  }

  true
}

// The player gets a moment to see how it ended before the receipt covers the store.
task print_receipt {
  run while @phase == :leaving

  await sleep(if @trip.has_paid { 500ms } else { 1800ms })
  @phase = :finished
}

fn advance(ms: F64) {
  if @is_waiting and controls.steering == Steering {} { return }
  before = copy @trip
  @spare_ms += ms
  while @spare_ms >= tick_ms {
    @spare_ms -= tick_ms
    @previous_cart = @trip.cart
    @trip.tick(controls.steering)
  }

  for cue in cues_between(before, @trip) { sound.play(cue) }
}

task pause_on_leaving {
  loop {
    await Window.wait_for(["blur", "visibilitychange"])
    pause()
  }
}
