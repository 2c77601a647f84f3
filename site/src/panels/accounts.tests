import test_tabs { BrowserTab, css }
import ../measure { screen_sizes }
import ../player {
  continue_from, do_the_shopping, open_muted, open_on_phone, printed, spin_to_meltdown,
}
import ../rules/week { ended_day, overspent_friday, spendthrift_week, week_after }

with test_tabs

const old_records = `{"bests":[{"mood":"hungry","stars":2,"ticks":3900}]}`
const best_so_far = `{"score":{"stars":18,"seconds":190}}`

fn open_with_records(frames_per_second: Int) -> BrowserTab {
  tab = open_muted(frames_per_second: frames_per_second)
  tab.store(:local, "candy-aisle-records", old_records)
  tab.store(:local, "candy-aisle-best-week", best_so_far)
  tab
}

fn table_rows(tab: BrowserTab) -> List<Text> {
  tab.texts(css(".statement :is(th, td)")).chunks(5).map(it => it.join(" | "))
}

test "the statement lists each day once and adds them up, after a reload on Friday's receipt" {
  set_time_limit(120s)
  tab = open_with_records(10)
  continue_from(tab, overspent_friday())
  expect tab.texts(css(".today b")) == ["Friday", "$7.77 overspent"]
  spin_to_meltdown(tab)
  expect printed(tab, "Driving")[0] == "Time in store 0:07"
  expect tab.is_visible("See the statement") and not tab.is_visible("Next day")

  tab.reload()
  tab.reload()
  tab.click("Continue")
  expect table_rows(tab) == [
    "Day | Stars | Time | Treats with tax | Total",
    "Monday | 5 | 0:40 | $2.35 | $5.94",
    "Tuesday | 5 | 1:01 | $1.39 | $4.98",
    "Wednesday | 5 | 0:09 | $14.03 | $17.62",
    "Thursday | 4 | 0:30 | $0.00 | $3.59",
    "Friday | 0 | 0:07 | $0.00 | $0.00",
    "Week | 19 | 2:27 | $17.77 | $32.13",
  ]
  expect tab.texts(css(".total, .best-week"))
    == ["Treat money: $7.77 overspent", "Best week: 18 stars in 3:10"]

  // Now that it has been seen, there's nothing to continue.
  tab.reload()
  expect tab.is_visible("Shop a week") and not tab.is_visible("Continue")
}

test "a paid Friday is on the statement as on its receipt, and sets only the week's record" {
  set_time_limit(480s)
  tab = open_with_records(20)

  // On this Friday it's enough to keep him facing east.
  continue_from(tab, week_after(List.filled(4, ended_day(5, 30)), seed: 1022))
  do_the_shopping(tab)
  expect tab.is_visible("Thank you. Come again!") and tab.count(css(".new-best")) == 0
  (stars, time) = (tab.count(css(".earned")), tab.texts(css(".clock"))[0])
  total = printed(tab, "Sums")[2].replace("Total ", "")
  best = "Best week: {20 + stars} stars in {time.replace("0:", "2:")}"

  // The record doesn't wait for the statement to be seen.
  other = open_muted()
  expect other.texts(css(".best-week")) == [best]
  tab.click("See the statement")
  expect table_rows(tab)[5] == "Friday | {stars} | {time} | $0.00 | {total}"
  tab.click("Done")
  expect tab.texts(css(".best-week")) == [best]
  expect tab.stored(:local, "candy-aisle-records") == old_records
}

test "a damaged week costs no record, and a new one can be started" {
  tab = open_with_records(10)
  tab.store(
    :local,
    "candy-aisle-week",
    each(
      `{"seed":1,"da`,
      `{"seed":1,"days":[{"basket":[],"stars":6,"ticks":1}],"memories":[]}`,
      `{"seed":1,"days":[{"basket":[],"stars":1,"ticks":-1}],"memories":[]}`,
      `{"seed":1,"days":[],"memories":[{"treat":"duck","at":{"x":1,"y":1},"ticks_seen":42}]}`,
      `{"seed":1,"memories":[],"days":[`
        + List.filled(6, `{"basket":[],"stars":1,"ticks":1}`).join(",")
        + "]}",
    ),
  )
  tab.reload()
  expect not tab.is_visible("Continue")
  tab.click("Shop a week")
  expect tab.texts(css(".today b")) == ["Monday", "$10.00 left"]
  tab.reload()
  expect tab.texts(css(".best, .best-week")) == ["★★ 1:05", "Best week: 18 stars in 3:10"]
}

test "on any screen, the widest statement needs no scrolling sideways" {
  set_time_limit(120s)
  tab = open_on_phone()
  continue_from(tab, spendthrift_week(5))
  for (width, height) in screen_sizes() {
    tab.resize(width, height)
    expect not tab.overflows_horizontally(css(".statement, .statement > div"))
  }
}
