// What lasts through a reload, a second tab, full storage, damage and an update of the game.
import json
import test_tabs { BrowserTab, css, open_tab, wait }
import ./player {
  continue_from, day_line, grab_at_the_front, numbers, open_muted, open_with_week_on, setting,
  spin_to_meltdown, spots,
}
import ./rules/week { seed_that_puts, spendthrift_week, week_on }

with test_tabs

pub const old_records = `{"bests":[{"mood":"hungry","stars":2,"ticks":3900}]}`
const best_so_far = `{"score":{"stars":18,"seconds":190}}`

pub fn open_with_records(frames_per_second: Int) -> BrowserTab {
  tab = open_muted(frames_per_second: frames_per_second)
  tab.store(:local, "candy-aisle-records", old_records)
  tab.store(:local, "candy-aisle-best-week", best_so_far)
  tab
}

test "a reload keeps each day that has ended, and starts an unfinished one again" {
  set_time_limit(120s)
  tab = open_muted(frames_per_second: 20)
  continue_from(tab, week_on(:wednesday, seed_that_puts(:soda, :thursday, 780, 834), cravings: [
    :duck, :dinosaur,
  ]))
  spin_to_meltdown(tab)
  tab.reload()
  expect tab.has_text(css(".week-note"), "It's Thursday in your week.")
  tab.click("Continue")
  thursday = setting(tab)
  expect day_line(tab) == ["Thursday", "Before lunch", "Treats 40% off", "$10.00 left"]
  expect tab.count(css(".craving")) == 2

  grab_at_the_front(tab, 780.0, "Soda")
  expect day_line(tab).last() == "$8.84 left"
  tab.reload()
  tab.click("Continue")
  expect setting(tab) == thursday and tab.count(css(".basket *")) == 0
}

test "when two tabs play the same day, only the first to end it counts" {
  set_time_limit(120s)
  (first, second) = (open_muted(), open_muted())
  continue_from(first, week_on(:wednesday, 0))
  second.click("Continue")
  second.key_down("e")
  wait(2s)
  spin_to_meltdown(first)
  notice = "Your week has moved on in another tab, so this trip doesn't count."
  expect first.is_visible(notice) and not second.is_visible(notice)
  for tab in [first, second] {
    tab.click("Next day")
    expect day_line(tab).first() == "Thursday"
  }
}

test "the receipt's button goes by the saved week, even after a change that the tab didn't hear" {
  set_time_limit(120s)
  tab = open_muted()
  continue_from(tab, week_on(:thursday, 0))
  spin_to_meltdown(tab)
  tab.store(:local, "candy-aisle-week", json.encode(spendthrift_week(5)), is_heard: false)
  tab.click("Next day")
  expect tab.is_visible("Your week's statement")
}

test "with storage full, the week goes on until a reload" {
  set_time_limit(120s)
  tab = open_muted()
  tab.set_storage_full(true)
  tab.click("Shop a week")
  spin_to_meltdown(tab)
  tab.click("Next day")
  expect day_line(tab).first() == "Tuesday"
}

test "a damaged record is ignored" {
  tab = open_tab("/")
  tab.store(:local, "candy-aisle-records", `{"bests":[{"mood":"hungry","stars":2,"ticks":3900}]}`)
  expect tab.texts(css(".best")) == ["★★ 1:05"]
  tab.store(:local, "candy-aisle-records", `{"bests":[{"mood":"hungry","stars":-2,"ticks":3900}]}`)
  tab.reload()
  expect tab.count(css(".best")) == 0 and tab.is_visible("Start shopping")
}

test "a damaged week costs no record, and a new one can be started" {
  tab = open_with_records(10)
  tab.store(
    :local,
    "candy-aisle-week",
    each(
      `{"seed":1,"da`,
      `{"seed":1,"days":[{"basket":[],"stars":6,"ticks":1}],"memories":[]}`,
      `{"seed":1,"days":[{"basket":[],"stars":1,"ticks":-1}],"memories":[]}`,
      `{"seed":1,"days":[],"memories":[{"treat":"duck","at":{"x":1,"y":1},"ticks_seen":42}]}`,
      `{"seed":1,"memories":[],"days":[`
        + List.filled(6, `{"basket":[],"stars":1,"ticks":1}`).join(",")
        + "]}",
    ),
  )
  tab.reload()
  expect not tab.is_visible("Continue")
  tab.click("Shop a week")
  expect tab.texts(css(".today b")) == ["Monday", "$10.00 left"]
  tab.reload()
  expect tab.texts(css(".best, .best-week")) == ["★★ 1:05", "Best week: 18 stars in 3:10"]
}

// These are days as the game saved them before there was a sale.
const old_days: List<Text> = [
  `{"basket":[{"treat":"balloon"}],"stars":0,"ticks":1547}`,
  `{"basket":[],"stars":0,"ticks":1479}`,
  `{"basket":[],"stars":0,"ticks":818}`,
  `{"basket":[{"treat":"cupcake"}],"stars":0,"ticks":887}`,
]

fn continue_old_week(days_done: Size) -> BrowserTab {
  tab = open_muted(frames_per_second: 20)
  saved = `{"seed":2,"days":[`
    + old_days[..days_done].join(",")
    + `],"memories":[{"treat":"dinosaur","at":{"x":434,"y":310},"ticks_seen":42}]}`
  tab.store(:local, "candy-aisle-week", saved)
  tab.click("Continue")
  tab
}

test "a week that was saved before there was a sale goes on as it was, and has the sale" {
  set_time_limit(120s)
  tab = continue_old_week(2)
  expect day_line(tab) == ["Wednesday", "Before lunch", "$4.61 left"]
  expect tab.texts(css(".shopping-list li")).join(" ")
    == "Bananas Carrots Cheese Fish Milk Coffee Pasta Soup Candles"
  expect spots(tab).map(it => "{it.x},{it.y}").join(" ")
    == "410,824 874,335 140,66 474,228 980,834 1094,325 954,610 954,440 954,300 1150,66 66,540 "
      + "1534,430 1394,560 420,66"
  expect tab.texts(css(".craving")) == ["Dinosaur"]
  expect numbers(tab, ".memory", "points")[..2] == [434.0, 310.0]

  spin_to_meltdown(tab)
  tab.click("Next day")
  tab.set_frame_rate(20)
  grab_at_the_front(tab, 780.0, "Cupcake")
  expect day_line(tab).last() == "$2.83 left"
}

test "a Thursday that ended before there was a sale is on the statement as on its receipt" {
  set_time_limit(120s)
  tab = continue_old_week(4)
  expect day_line(tab) == ["Friday", "Skipped his nap", "Treats 40% off", "$1.64 left"]
  spin_to_meltdown(tab)
  tab.click("See the statement")
  expect tab.texts(css(".statement tbody tr:nth-child(4) td"))[3..] == ["$2.97", "$2.97"]
  expect tab.texts(css(".total")) == ["Treat money: $1.64 left"]
}

test "a damaged best week costs neither a record nor the unfinished week" {
  tab = open_with_week_on(:wednesday)
  tab.store(:local, "candy-aisle-records", old_records)
  tab.store(:local, "candy-aisle-best-week", `{"score":{"stars":25,"seconds":190}}`)
  expect tab.texts(css(".best-week")) == ["Best week: 25 stars in 3:10"]

  tab.store(:local, "candy-aisle-best-week", `{"score":{"stars":26,"seconds":190}}`)
  tab.reload()
  expect tab.texts(css(".best, .best-week")) == ["★★ 1:05"]
  expect tab.has_text(css(".week-note"), "It's Wednesday in your week.")
}

test "if the week is erased in mid-day, the day doesn't count, and leads to the welcome screen" {
  set_time_limit(120s)
  tab = open_muted()
  continue_from(tab, week_on(:friday, 0))
  tab.store(:local, "candy-aisle-week", none)
  spin_to_meltdown(tab)
  expect tab.is_visible("Your week has moved on in another tab, so this trip doesn't count.")
  tab.click("Next day")
  expect tab.is_visible("Start shopping") and not tab.is_visible("Continue")
}
