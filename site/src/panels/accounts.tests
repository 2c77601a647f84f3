import test_tabs { BrowserTab, css }
import ../measure { screen_sizes }
import ../player {
  continue_from, do_the_shopping, drive_to, grab_at_the_front, open_muted, open_on_phone, printed,
  spin_to_meltdown,
}
import ../rules/headings { facing_south }
import ../rules/week { Weekday, ended_day, overspent_friday, spendthrift_week, week_after }
import ../saves { old_records, open_with_records }

with test_tabs

fn table_rows(tab: BrowserTab) -> List<Text> {
  tab.texts(css(".statement :is(th, td)")).chunks(5).map(it => it.join(" | "))
}

test "the statement lists each day once and adds them up, after a reload on Friday's receipt" {
  set_time_limit(120s)
  tab = open_with_records(10)
  continue_from(tab, overspent_friday())
  expect tab.texts(css(".today b")) == ["Friday", "$7.77 overspent"]
  spin_to_meltdown(tab)
  expect printed(tab, "Driving")[0] == "Time in store 0:07"
  expect tab.is_visible("See the statement") and not tab.is_visible("Next day")

  tab.reload()
  tab.reload()
  tab.click("Continue")
  expect table_rows(tab) == [
    "Day | Stars | Time | Treats with tax | Total",
    "Monday | 5 | 0:40 | $2.35 | $5.94",
    "Tuesday | 5 | 1:01 | $1.39 | $4.98",
    "Wednesday | 5 | 0:09 | $14.03 | $17.62",
    "Thursday | 4 | 0:30 | $0.00 | $3.59",
    "Friday | 0 | 0:07 | $0.00 | $0.00",
    "Week | 19 | 2:27 | $17.77 | $32.13",
  ]
  expect tab.texts(css(".total, .best-week"))
    == ["Treat money: $7.77 overspent", "Best week: 18 stars in 3:10"]

  // Now that it has been seen, there's nothing to continue.
  tab.reload()
  expect tab.is_visible("Shop a week") and not tab.is_visible("Continue")
}

test "a paid Friday is on the statement as on its receipt, and sets only the week's record" {
  set_time_limit(480s)
  tab = open_with_records(20)

  // On this Friday it's enough to keep him facing east.
  continue_from(tab, week_after(List.filled(4, ended_day(5, 30)), seed: 1022))
  do_the_shopping(tab)
  expect tab.is_visible("Thank you. Come again!") and tab.count(css(".new-best")) == 0
  (stars, time) = (tab.count(css(".earned")), tab.texts(css(".clock"))[0])
  total = printed(tab, "Sums")[2].replace("Total ", "")
  best = "Best week: {20 + stars} stars in {time.replace("0:", "2:")}"

  // The record doesn't wait for the statement to be seen.
  other = open_muted()
  expect other.texts(css(".best-week")) == [best]
  tab.click("See the statement")
  expect table_rows(tab)[5] == "Friday | {stars} | {time} | $0.00 | {total}"
  tab.click("Done")
  expect tab.texts(css(".best-week")) == [best]
  expect tab.stored(:local, "candy-aisle-records") == old_records
}

test "on any screen, the widest statement needs no scrolling sideways" {
  set_time_limit(120s)
  tab = open_on_phone()
  continue_from(tab, spendthrift_week(5))
  for (width, height) in screen_sizes() {
    tab.resize(width, height)
    expect not tab.overflows_horizontally(css(".statement, .statement > div"))
  }
}

test "a whole week's statement matches its five receipts, with a reload before and after each" {
  set_time_limit(480s)
  tab = open_muted(frames_per_second: 20)
  tab.click("Shop a week")
  var expected = List<Text>()
  for day in Weekday.all {
    tab.reload()
    tab.click("Continue")
    if day == :monday {
      grab_at_the_front(tab, 410.0, "Balloon")
      drive_to(tab, 130.0, 760.0, facing_south)
    }

    // The cart holds no groceries, so the total is all treats and tax.
    spin_to_meltdown(tab)
    time = printed(tab, "Driving")[0].replace("Time in store ", "")
    total = printed(tab, "Sums")[2].replace("Total ", "")
    expected += [day.label, "0", time, total, total]
    tab.reload()
    tab.click("Continue")
  }

  cells = tab.texts(css(".statement td"))
  expect cells.size == 30 and cells[..25] == expected and cells[28..] == ["$5.39", "$5.39"]
  expect tab.texts(css(".total, .best-week")) == ["Treat money: $4.61 left"]
}
