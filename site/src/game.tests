// These play a week on the page.
import test_tabs { BrowserTab, css, wait }
import ./player {
  continue_from, drive_to, hold, numbers, open_muted, open_with_week_on, place_of, printed,
  spin_to_meltdown, steer_until,
}
import ./rules/floor_plan { treat_place }
import ./rules/geometry { Point }
import ./rules/goods { Treat }
import ./rules/headings { facing_north, facing_south, facing_west }
import ./rules/vector { Vector }
import ./rules/week { Weekday, seed_that_puts, week_on }

with test_tabs

fn heading(tab: BrowserTab) -> List<Text> { tab.texts(css(".today > :not(:last-child), .money")) }

fn spots(tab: BrowserTab) -> List<Point> {
  Treat.all.map(it => place_of(tab, ".treat[data-name='{it.label}']").rounded())
}

// This is all that sets one day apart from another.
fn setting(tab: BrowserTab) -> (List<Text>, List<Point>) {
  (heading(tab) + tab.texts(css(".shopping-list li, .craving")), spots(tab))
}

fn grab_at_the_front(tab: BrowserTab, x: F64, label: Str) {
  drive_to(tab, x, 700.0, facing_west)
  steer_until(tab, Vector { x, y: 770.0 }, facing_south, () => {
    tab.count(css(".basket [data-item={label}]")) == 1
  })
}

test "a week begins on Monday, and nothing runs until the first slide or spin" {
  tab = open_muted()
  tab.click("Skipped his nap")
  tab.click("Shop a week")
  tab.press("x")
  wait(10s)
  expect heading(tab) == ["Monday", "Just napped", "$10.00 left"]
  expect spots(tab) == Treat.all.map(treat_place)
  expect tab.texts(css(".fuss, .clock, .speech")) == ["Fuss 0%", "0:00", "Steer to start"]

  hold(tab, each("up", "q"), 150ms)
  wait(5s)
  expect tab.texts(css(".fuss, .clock, .speech")) == ["Fuss 2%", "0:05"]
}

test "a grab comes out of the treat money once, and the next day has its own list and store" {
  set_time_limit(120s)
  tab = open_muted(frames_per_second: 20)
  tab.click("Shop a week")
  (list, store) = (tab.texts(css(".shopping-list li")), spots(tab))
  grab_at_the_front(tab, 410.0, "Balloon")
  expect heading(tab) == ["Monday", "Just napped", "$4.61 left"]

  // Here the pinwheel would keep calming him.
  drive_to(tab, 130.0, 760.0, facing_south)
  spin_to_meltdown(tab)
  expect heading(tab) == ["Monday", "Just napped", "$4.61 left"]
  expect printed(tab, "Sums").last() == "Total $5.39" and not tab.is_visible("Same list again")

  tab.click("Next day")
  wait(2s)
  expect heading(tab) == ["Tuesday", "Just napped", "$4.61 left"]
  expect tab.texts(css(".fuss, .clock")) == ["Fuss 0%", "0:00"] and tab.count(css(".basket *")) == 0
  expect tab.texts(css(".shopping-list li")) != list
  expect spots(tab).count(it => not store.has(it)) >= 8
}

test "a reload keeps each day that has ended, and starts an unfinished one again" {
  set_time_limit(120s)
  tab = open_muted(frames_per_second: 20)
  continue_from(tab, week_on(:wednesday, seed_that_puts(:soda, :thursday, 780, 834), cravings: [
    :duck, :dinosaur,
  ]))
  spin_to_meltdown(tab)
  tab.reload()
  expect tab.has_text(css(".week-note"), "It's Thursday in your week.")
  tab.click("Continue")
  thursday = setting(tab)
  expect heading(tab) == ["Thursday", "Before lunch", "Treats 40% off", "$10.00 left"]
  expect tab.count(css(".craving")) == 2

  grab_at_the_front(tab, 780.0, "Soda")
  expect heading(tab).last() == "$8.84 left"
  tab.reload()
  tab.click("Continue")
  expect setting(tab) == thursday and tab.count(css(".basket *")) == 0
}

test "a whole week's statement matches its five receipts, with a reload before and after each" {
  set_time_limit(480s)
  tab = open_muted(frames_per_second: 20)
  tab.click("Shop a week")
  var expected = List<Text>()
  for day in Weekday.all {
    tab.reload()
    tab.click("Continue")
    if day == :monday {
      grab_at_the_front(tab, 410.0, "Balloon")
      drive_to(tab, 130.0, 760.0, facing_south)
    }

    // The cart holds no groceries, so the total is all treats and tax.
    spin_to_meltdown(tab)
    time = printed(tab, "Driving")[0].replace("Time in store ", "")
    total = printed(tab, "Sums")[2].replace("Total ", "")
    expected += [day.label, "0", time, total, total]
    tab.reload()
    tab.click("Continue")
  }

  cells = tab.texts(css(".statement td"))
  expect cells.size == 30 and cells[..25] == expected and cells[28..] == ["$5.39", "$5.39"]
  expect tab.texts(css(".total, .best-week")) == ["Treat money: $4.61 left"]
}

test "a single trip between two days plays as ever, and leaves the week alone" {
  set_time_limit(120s)
  tab = open_muted()
  continue_from(tab, week_on(:friday, 0, cravings: [:duck]))
  friday = setting(tab)
  tab.click("Pause")
  tab.click("Abandon the cart")
  tab.click("Start shopping")
  wait(5500ms)
  expect heading(tab) == [] and spots(tab) == Treat.all.map(treat_place)
  expect tab.texts(css(".fuss, .cravings, .clock")) == ["Fuss 2%", "No cravings", "0:05"]

  spin_to_meltdown(tab)
  expect tab.is_visible("Same list again") and not tab.is_visible("Next day")
  tab.click("New trip")
  tab.click("Continue")
  expect setting(tab) == friday
}

test "when two tabs play the same day, only the first to end it counts" {
  set_time_limit(120s)
  (first, second) = (open_muted(), open_muted())
  continue_from(first, week_on(:wednesday, 0))
  second.click("Continue")
  second.key_down("e")
  wait(2s)
  spin_to_meltdown(first)
  notice = "Your week has moved on in another tab, so this trip doesn't count."
  expect first.is_visible(notice) and not second.is_visible(notice)
  for tab in [first, second] {
    tab.click("Next day")
    expect heading(tab).first() == "Thursday"
  }
}

test "with storage full, the week goes on until a reload" {
  set_time_limit(120s)
  tab = open_muted()
  tab.set_storage_full(true)
  tab.click("Shop a week")
  spin_to_meltdown(tab)
  tab.click("Next day")
  expect heading(tab).first() == "Tuesday"
}

test "an unfinished week is replaced only if the player agrees" {
  question = "Replace your unfinished week?"
  day = each(Weekday.monday, Weekday.thursday)
  tab = open_with_week_on(day)
  saved = tab.stored(:local, "candy-aisle-week")
  for is_by_key in [false, true] {
    tab.click("Shop a week")
    expect tab.is_visible(question)
    if is_by_key { tab.press("escape") } else { tab.click("Keep it") }
    expect not tab.is_visible(question) and tab.is_visible("Continue")
    expect tab.stored(:local, "candy-aisle-week") == saved
  }

  tab.click("Shop a week")
  tab.click("Start a new week")
  expect heading(tab) == ["Monday", "Just napped", "$10.00 left"]
  expect tab.stored(:local, "candy-aisle-week") != saved
}

// In this week's store, Thursday's cupcake is at the front, where Monday's soda was.
const cupcake_seed = 2

fn grab_and_melt_down(tab: BrowserTab, label: Str) {
  grab_at_the_front(tab, 780.0, label)
  spin_to_meltdown(tab)
}

fn saving(tab: BrowserTab) -> List<Text> { tab.texts(css(".sums + .saving")) }

test "on Thursday the treat money and a meltdown's receipt go by the sale price" {
  set_time_limit(120s)
  tab = open_muted(frames_per_second: 20)
  continue_from(tab, week_on(:thursday, cupcake_seed))
  expect heading(tab) == ["Thursday", "Before lunch", "Treats 40% off", "$10.00 left"]
  expect tab.texts(css(".clock, .speech")) == ["0:00", "Steer to start"]
  grab_at_the_front(tab, 780.0, "Cupcake")
  expect heading(tab).last() == "$8.22 left"

  spin_to_meltdown(tab)
  expect tab.is_visible("Meltdown!") and printed(tab, "Secretly grabbed") == ["Cupcake $1.65"]
  expect printed(tab, "Sums") == ["Subtotal $1.65", "Treat tax 8% $0.13", "Total $1.78"]
  expect saving(tab) == ["You saved $1.10"] and tab.texts(css(".total")) == ["Total $1.78"]

  tab.reload()
  tab.click("Continue")
  spin_to_meltdown(tab)
  expect saving(tab) == []
  tab.click("See the statement")
  expect tab.texts(css(".statement tbody tr:nth-child(4) td"))[3..] == ["$1.78", "$1.78"]
  expect tab.texts(css(".total")) == ["Treat money: $8.22 left"]
}

test "Wednesday has no sale" {
  set_time_limit(120s)
  tab = open_muted(frames_per_second: 20)
  continue_from(tab, week_on(:wednesday, seed_that_puts(:cupcake, :wednesday, 780, 834)))
  grab_and_melt_down(tab, "Cupcake")
  expect heading(tab) == ["Wednesday", "Before lunch", "$7.03 left"]
  expect printed(tab, "Secretly grabbed") == ["Cupcake $2.75"] and saving(tab) == []
  expect printed(tab, "Sums") == ["Subtotal $2.75", "Treat tax 8% $0.22", "Total $2.97"]
}

test "a single trip after an abandoned Friday has no sale, and Friday still has" {
  set_time_limit(120s)
  tab = open_muted(frames_per_second: 20)
  continue_from(tab, week_on(:friday, seed_that_puts(:duck, :friday, 780, 834)))
  tab.click("Pause")
  tab.click("Abandon the cart")
  tab.click("Skipped his nap")
  tab.click("Start shopping")
  drive_to(tab, 130.0, 160.0, facing_west)
  drive_to(tab, 1354.0, 160.0, facing_north)
  steer_until(tab, Vector { x: 1354.0, y: 165.0 }, facing_south, () => {
    tab.count(css(".basket [data-item='Rubber duck']")) == 1
  })

  spin_to_meltdown(tab)
  expect heading(tab) == [] and saving(tab) == []
  expect printed(tab, "Secretly grabbed") == ["Rubber duck $3.25"]
  expect printed(tab, "Sums")[1] == "Treat tax 8% $0.26"

  tab.click("New trip")
  tab.click("Continue")
  grab_and_melt_down(tab, "'Rubber duck'")
  expect heading(tab) == ["Friday", "Skipped his nap", "Treats 40% off", "$7.89 left"]
  expect printed(tab, "Secretly grabbed") == ["Rubber duck $1.95"]
  expect saving(tab) == ["You saved $1.30"]
}

// These are days as the game saved them before there was a sale.
const old_days: List<Text> = [
  `{"basket":[{"treat":"balloon"}],"stars":0,"ticks":1547}`,
  `{"basket":[],"stars":0,"ticks":1479}`,
  `{"basket":[],"stars":0,"ticks":818}`,
  `{"basket":[{"treat":"cupcake"}],"stars":0,"ticks":887}`,
]

fn continue_old_week(days_done: Size) -> BrowserTab {
  tab = open_muted(frames_per_second: 20)
  saved = `{"seed":2,"days":[`
    + old_days[..days_done].join(",")
    + `],"memories":[{"treat":"dinosaur","at":{"x":434,"y":310},"ticks_seen":42}]}`
  tab.store(:local, "candy-aisle-week", saved)
  tab.click("Continue")
  tab
}

test "a week that was saved before there was a sale goes on as it was, and has the sale" {
  set_time_limit(120s)
  tab = continue_old_week(2)
  expect heading(tab) == ["Wednesday", "Before lunch", "$4.61 left"]
  expect tab.texts(css(".shopping-list li")).join(" ")
    == "Bananas Carrots Cheese Fish Milk Coffee Pasta Soup Candles"
  expect spots(tab).map(it => "{it.x},{it.y}").join(" ")
    == "410,824 874,335 140,66 474,228 980,834 1094,325 954,610 954,440 954,300 1150,66 66,540 "
      + "1534,430 1394,560 420,66"
  expect tab.texts(css(".craving")) == ["Dinosaur"]
  expect numbers(tab, ".memory", "points")[..2] == [434.0, 310.0]

  spin_to_meltdown(tab)
  tab.click("Next day")
  tab.set_frame_rate(20)
  grab_at_the_front(tab, 780.0, "Cupcake")
  expect heading(tab).last() == "$2.83 left"
}

test "a Thursday that ended before there was a sale is on the statement as on its receipt" {
  set_time_limit(120s)
  tab = continue_old_week(4)
  expect heading(tab) == ["Friday", "Skipped his nap", "Treats 40% off", "$1.64 left"]
  spin_to_meltdown(tab)
  tab.click("See the statement")
  expect tab.texts(css(".statement tbody tr:nth-child(4) td"))[3..] == ["$2.97", "$2.97"]
  expect tab.texts(css(".total")) == ["Treat money: $1.64 left"]
}
