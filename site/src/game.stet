// The trip that's being played, and the loop that moves it on.
import ./controls
import ./rules/cart { Cart, Steering }
import ./rules/cues { cues_between }
import ./rules/expression { expression_on }
import ./rules/receipt { ring_up }
import ./rules/statement { Statement }
import ./rules/temper { Mood }
import ./rules/ticks { ticks_per_second }
import ./rules/trip { Trip }
import ./rules/week { Week, prices_on }
import ./saves
import ./sound

const tick_ms = 1000.0 / F64(ticks_per_second)

// After a longer stall than this, the game slows down rather than skipping ahead.
const longest_frame_ms = 100.0

pub type Phase = welcome | shopping | paused | leaving | finished | statement(Statement)

pub var phase = Phase.welcome
pub var mood = Mood.rested
var seed = new_seed()
pub var trip = Trip(@seed, @mood)
pub live still_needed = @trip.still_needed()
pub live face = expression_on(@trip)
pub live fuss = @trip.temper.percent()

// What the receipt has to say about how its trip was saved.
pub type SaveNews = nothing | new_best | not_counted

pub var save_news = SaveNews.nothing

// This is the week as it was when today's trip began. A single trip has none.
var morning: Week? = none
pub live today = @morning?.today()
pub live is_waiting = @today is not none and @trip.ticks == 0
pub live prices = prices_on(@today)

pub live money_left =
  Statement(@morning?.days else []).money_left - ring_up(@trip.basket, @prices).treats_with_tax()

// Frames fall between ticks, so the cart is drawn part of the way from where it last was.
var previous_cart = @trip.cart
var spare_ms = 0.0
pub live drawn_cart = blend(@previous_cart, @trip.cart, @spare_ms / tick_ms)

fn blend(from: Cart, to: Cart, share: F64) -> Cart {
  Cart {
    ..to,
    position: from.position + (to.position - from.position) * share,
    heading: from.heading + (to.heading - from.heading) * share,
  }
}

fn new_seed() -> Int { Random.below(1_000_000) }

fn return_to_entrance() {
  @morning = none
  set_out(Trip(@seed, @mood))
}

fn set_out(take fresh: Trip) {
  @trip = fresh
  @previous_cart = @trip.cart
  @spare_ms = 0.0
}

pub fn choose_mood(chosen: Mood) {
  @mood = chosen
  return_to_entrance()
}

pub fn new_trip() {
  @seed = new_seed()
  return_to_entrance()
  @phase = :welcome
}

pub fn start() {
  return_to_entrance()
  resume()
}

pub fn start_week() {
  saves.replace_week(Week(new_seed()))
  continue_week()
}

pub fn continue_week() {
  saves.read_week_again()
  week = saves.unfinished_week else return new_trip()
  if week.todays_trip() is some(fresh) {
    @morning = week
    set_out(fresh)
    resume()
  } else {
    @phase = :statement(Statement(week.days))
    saves.erase_week()
  }
}

pub fn pause() {
  if @phase == :shopping { @phase = :paused }
}

// A key that was let go in a dialog or in another window may never have been reported.
pub fn resume() {
  controls.release_all()
  sound.wake()
  @phase = :shopping
}

task play {
  run while @phase == :shopping

  var last_frame = await Window.next_frame()
  while not @trip.is_over() {
    now = await Window.next_frame()
    advance(min(now - last_frame, longest_frame_ms))
    last_frame = now
  }

  save_trip()
  @phase = :leaving
}

fn save_trip() {
  if @morning is some(morning) {
    has_counted = saves.end_day(morning, @trip)
    @save_news = if has_counted { :nothing } else { :not_counted }
  } else {
    is_best = saves.offer_record(@trip)
    @save_news = if is_best { :new_best } else { :nothing }
  }
}

// The player gets a moment to see how it ended before the receipt covers the store.
task print_receipt {
  run while @phase == :leaving

  await sleep(if @trip.has_paid { 500ms } else { 1800ms })
  @phase = :finished
}

fn advance(ms: F64) {
  if @is_waiting and controls.steering == Steering {} { return }
  before = copy @trip
  @spare_ms += ms
  while @spare_ms >= tick_ms {
    @spare_ms -= tick_ms
    @previous_cart = @trip.cart
    @trip.tick(controls.steering)
  }

  for cue in cues_between(before, @trip) { sound.play(cue) }
}

task pause_on_leaving {
  loop {
    await Window.wait_for(["blur", "visibilitychange"])
    pause()
  }
}
