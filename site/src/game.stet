// Which screen is showing, what leads from one to the next, and when the game is saved.
import ./controls
import ./frames
import ./outing
import ./rules/statement { Statement }
import ./rules/week { Week }
import ./saves
import ./sound

pub type Phase = welcome | shopping | paused | leaving | finished | statement(Statement)

pub var phase = Phase.welcome

// What the receipt has to say about how its trip was saved.
pub type SaveNews = nothing | new_best | not_counted

pub var save_news = SaveNews.nothing

pub fn new_trip() {
  outing.choose_new_list()
  frames.start_afresh()
  @phase = :welcome
}

pub fn start() {
  outing.begin_single_trip()
  frames.start_afresh()
  resume()
}

pub fn start_week() {
  saves.replace_week(Week(outing.new_seed()))
  continue_week()
}

// What comes after a receipt.
pub type Next = same_list | next_day | statement

pub live next: Next = if outing.today is none { :same_list } else { @next_in_week }

live next_in_week: Next = if saves.unfinished_week is some(week) and week.today() is none {
  :statement
} else {
  :next_day
}

pub fn go_to_next() {
  if @next == :same_list { start() } else { continue_week() }
}

// Goes to whatever the saved week has next. If that has been erased, the player starts over.
pub fn continue_week() {
  saves.read_week_again()
  week = saves.unfinished_week else return new_trip()
  if @next_in_week == :statement { close_week(week) } else { start_day(week) }
}

fn start_day(take week: Week) {
  outing.begin_day(week)
  frames.start_afresh()
  resume()
}

// A statement counts as seen once it's shown, and a week is saved only until then.
fn close_week(week: Week) {
  @phase = :statement(Statement(week.days))
  saves.erase_week()
}

pub fn pause() {
  if @phase == :shopping { @phase = :paused }
}

task pause_on_leaving {
  loop {
    await Window.wait_for(["blur", "visibilitychange"])
    pause()
  }
}

// A key that was let go in a dialog or in another window may never have been reported.
pub fn resume() {
  controls.release_all()
  sound.wake()
  @phase = :shopping
}

task play {
  run while @phase == :shopping

  await frames.run_until_trip_is_over()
  save_trip()
  @phase = :leaving
}

fn save_trip() {
  if outing.today is some(today) {
    has_counted = saves.end_day(today.morning, outing.trip)
    @save_news = if has_counted { :nothing } else { :not_counted }
  } else {
    is_best = saves.offer_record(outing.trip)
    @save_news = if is_best { :new_best } else { :nothing }
  }
}

// The player gets a moment to see how it ended before the receipt covers the store.
task print_receipt {
  run while @phase == :leaving

  await sleep(if outing.trip.has_paid { 500ms } else { 1800ms })
  @phase = :finished
}
