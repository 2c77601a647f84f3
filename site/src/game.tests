// These go from screen to screen, on a single trip and through a week.
import test_tabs { css, open_tab, wait }
import ./player {
  cart_degrees, cart_place, continue_from, day_line, drive_to, grab_at_the_front, hold, open_muted,
  open_with_week_on, printed, setting, spin_to_meltdown, spin_until, spots, start_trip,
}
import ./rules/floor_plan { treat_place }
import ./rules/goods { Treat }
import ./rules/headings { facing_south }
import ./rules/week { Weekday, week_on }

with test_tabs

test "nothing moves until the trip is started" {
  tab = open_tab("/")
  hold(tab, "up", 2s)
  expect tab.texts(css(".clock")) == ["0:00"] and cart_place(tab).y == 790.0
}

test "he tires sooner if he skipped his nap" {
  tab = start_trip(mood: "Skipped his nap")
  wait(10s)
  expect tab.texts(css(".fuss")) == ["Fuss 13%"]
}

test "a pause stops the clock, and the same key starts it again" {
  key = each("p", "escape")
  tab = start_trip()
  wait(1500ms)
  tab.press(key)
  wait(1m)
  expect tab.is_visible("Deep breaths") and tab.texts(css(".clock")) == ["0:01"]
  tab.press(key)
  wait(1s)
  expect not tab.is_visible("Deep breaths") and tab.texts(css(".clock")) == ["0:02"]
}

test "leaving the tab pauses the trip, and lets go of the keys" {
  tab = start_trip()
  tab.key_down("up")
  tab.hide()
  tab.show()
  tab.click("Keep shopping")
  wait(2s)
  expect cart_place(tab).y > 780.0
}

test "an abandoned cart goes back to the door, with a new list" {
  tab = start_trip()
  list = tab.texts(css(".shopping-list li"))
  hold(tab, "up", 2s)
  tab.click("Pause")
  tab.click("Abandon the cart")
  tab.click("Start shopping")
  expect tab.texts(css(".fuss, .clock")) == ["Fuss 0%", "0:00"] and cart_place(tab).y == 790.0
  expect tab.texts(css(".shopping-list li")) != list
}

test "a week begins on Monday, and nothing runs until the first slide or spin" {
  tab = open_muted()
  tab.click("Skipped his nap")
  tab.click("Shop a week")
  tab.press("x")
  wait(10s)
  expect day_line(tab) == ["Monday", "Just napped", "$10.00 left"]
  expect spots(tab) == Treat.all.map(treat_place)
  expect tab.texts(css(".fuss, .clock, .speech")) == ["Fuss 0%", "0:00", "Steer to start"]

  hold(tab, each("up", "q"), 150ms)
  wait(5s)
  expect tab.texts(css(".fuss, .clock, .speech")) == ["Fuss 2%", "0:05"]
}

test "a grab comes out of the treat money once, and the next day has its own list and store" {
  set_time_limit(120s)
  tab = open_muted(frames_per_second: 20)
  tab.click("Shop a week")
  (list, store) = (tab.texts(css(".shopping-list li")), spots(tab))
  grab_at_the_front(tab, 410.0, "Balloon")
  expect day_line(tab) == ["Monday", "Just napped", "$4.61 left"]

  // Here the pinwheel would keep calming him.
  drive_to(tab, 130.0, 760.0, facing_south)
  spin_to_meltdown(tab)
  expect day_line(tab) == ["Monday", "Just napped", "$4.61 left"]
  expect printed(tab, "Sums").last() == "Total $5.39" and not tab.is_visible("Same list again")

  tab.click("Next day")
  wait(2s)
  expect day_line(tab) == ["Tuesday", "Just napped", "$4.61 left"]
  expect tab.texts(css(".fuss, .clock")) == ["Fuss 0%", "0:00"] and tab.count(css(".basket *")) == 0
  expect tab.texts(css(".shopping-list li")) != list
  expect spots(tab).count(it => not store.has(it)) >= 8
}

test "a single trip between two days plays as ever, and leaves the week alone" {
  set_time_limit(120s)
  tab = open_muted()
  continue_from(tab, week_on(:friday, 0, cravings: [:duck]))
  friday = setting(tab)
  tab.click("Pause")
  tab.click("Abandon the cart")
  tab.click("Start shopping")
  wait(5500ms)
  expect day_line(tab) == [] and spots(tab) == Treat.all.map(treat_place)
  expect tab.texts(css(".fuss, .cravings, .clock")) == ["Fuss 2%", "No cravings", "0:05"]

  spin_to_meltdown(tab)
  expect tab.is_visible("Same list again") and not tab.is_visible("Next day")
  tab.click("New trip")
  tab.click("Continue")
  expect setting(tab) == friday
}

test "an unfinished week is replaced only if the player agrees" {
  question = "Replace your unfinished week?"
  day = each(Weekday.monday, Weekday.thursday)
  tab = open_with_week_on(day)
  saved = tab.stored(:local, "candy-aisle-week")
  for is_by_key in [false, true] {
    tab.click("Shop a week")
    expect tab.is_visible(question)
    if is_by_key { tab.press("escape") } else { tab.click("Keep it") }
    expect not tab.is_visible(question) and tab.is_visible("Continue")
    expect tab.stored(:local, "candy-aisle-week") == saved
  }

  tab.click("Shop a week")
  tab.click("Start a new week")
  expect day_line(tab) == ["Monday", "Just napped", "$10.00 left"]
  expect tab.stored(:local, "candy-aisle-week") != saved
}

test "a week leaves the chosen mood alone, and Escape on the welcome starts a single trip in it" {
  tab = open_muted()
  tab.click("Skipped his nap")
  tab.click("Shop a week")
  expect day_line(tab) == ["Monday", "Just napped", "$10.00 left"]
  tab.click("Pause")
  tab.click("Abandon the cart")
  expect tab.texts(css(".moods [aria-pressed=true]")) == ["Skipped his nap"]

  tab.press("escape")
  expect tab.count(css("dialog")) == 0 and day_line(tab) == []
  wait(10_500ms)
  expect tab.texts(css(".fuss, .clock")) == ["Fuss 14%", "0:10"]
}

test "neither a pause nor keys that cancel out start a day's clock" {
  tab = open_muted(frames_per_second: 20)
  tab.click("Shop a week")
  door = cart_place(tab)
  tab.click("Pause")
  tab.click("Keep shopping")
  wait(5s)
  expect tab.texts(css(".clock, .speech")) == ["0:00", "Steer to start"]

  for key in ["left", "right", "q", "e"] { tab.key_down(key) }
  wait(3s)
  expect tab.texts(css(".clock, .speech")) == ["0:00", "Steer to start"]

  tab.key_up("left")
  wait(600ms)
  expect cart_place(tab).x > door.x + 40.0 and cart_place(tab).y == door.y
  expect cart_degrees(tab) == -90.0 and not tab.is_visible("Steer to start")
}

test "his scream can't be paused, and the receipt waits for it" {
  set_time_limit(120s)
  tab = start_trip(mood: "Skipped his nap", frames_per_second: 10)
  spin_until(tab, () => tab.is_visible("WAAAAAH!"))
  tab.press("p")
  expect not tab.is_visible("Deep breaths")
  tab.click("Pause")
  expect not tab.is_visible("Deep breaths")
  wait(1500ms)
  expect tab.count(css("dialog")) == 0
  wait(500ms)
  expect tab.count(css(".receipt")) == 1
}

test "Escape leaves Monday's receipt for the welcome screen, with Tuesday to come" {
  set_time_limit(120s)
  tab = open_muted()
  tab.click("Shop a week")
  spin_to_meltdown(tab)
  tab.press("escape")
  expect tab.is_visible("Start shopping")
  expect tab.has_text(css(".week-note"), "It's Tuesday in your week.")
}

test "Escape leaves Friday's receipt with the statement to come, and closes that at once" {
  set_time_limit(120s)
  tab = open_muted()
  continue_from(tab, week_on(:friday, 0))
  spin_to_meltdown(tab)
  tab.press("escape")
  expect tab.is_visible("Start shopping")
  expect tab.has_text(css(".week-note"), "Your statement is ready.")

  tab.click("Continue")
  expect tab.is_visible("Your week's statement")
  wait(300ms)
  tab.press("escape")
  expect tab.is_visible("Start shopping") and not tab.is_visible("Your week's statement")
  expect not tab.is_visible("Continue")
}
