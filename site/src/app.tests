import test_tabs { css, open_tab, wait }
import ./player { cart_place, hold, start_trip }

with test_tabs

test "the store has a sign on every shelf" {
  tab = open_tab("/")
  expect tab.count(css(".shelf-sign")) == 12
  expect tab.count(css(".shelf-sign", text: "Candy")) == 2
}

test "nothing moves until the trip is started" {
  tab = open_tab("/")
  hold(tab, "up", 2s)
  expect tab.texts(css(".clock")) == ["0:00"] and cart_place(tab).y == 790.0
}

test "a pause stops the clock, and the same key starts it again" {
  key = each("p", "escape")
  tab = start_trip()
  wait(1500ms)
  tab.press(key)
  wait(1m)
  expect tab.is_visible("Deep breaths") and tab.texts(css(".clock")) == ["0:01"]
  tab.press(key)
  wait(1s)
  expect not tab.is_visible("Deep breaths") and tab.texts(css(".clock")) == ["0:02"]
}

test "leaving the tab pauses the trip, and lets go of the keys" {
  tab = start_trip()
  tab.key_down("up")
  tab.hide()
  tab.show()
  tab.click("Keep shopping")
  wait(2s)
  expect cart_place(tab).y > 780.0
}

test "an abandoned cart goes back to the door, with a new list" {
  tab = start_trip()
  list = tab.texts(css(".shopping-list li"))
  hold(tab, "up", 2s)
  tab.click("Pause")
  tab.click("Abandon the cart")
  tab.click("Start shopping")
  expect tab.texts(css(".fuss, .clock")) == ["Fuss 0%", "0:00"] and cart_place(tab).y == 790.0
  expect tab.texts(css(".shopping-list li")) != list
}

test "on a slow screen, the game slows down rather than skipping ahead" {
  tab = start_trip(frames_per_second: 2)
  wait(13s)
  expect tab.texts(css(".clock")) == ["0:02"]
}

test "he tires sooner if he skipped his nap" {
  tab = start_trip(mood: "Skipped his nap")
  wait(10s)
  expect tab.texts(css(".fuss")) == ["Fuss 13%"]
}

test "a damaged record is ignored" {
  tab = open_tab("/")
  tab.store(:local, "candy-aisle-records", `{"bests":[{"mood":"hungry","stars":2,"ticks":3900}]}`)
  expect tab.texts(css(".best")) == ["★★ 1:05"]
  tab.store(:local, "candy-aisle-records", `{"bests":[{"mood":"hungry","stars":-2,"ticks":3900}]}`)
  tab.reload()
  expect tab.count(css(".best")) == 0 and tab.is_visible("Start shopping")
}

test "sound starts on, a crash can be played, and muting is remembered" {
  set_time_limit(120s)
  tab = open_tab("/")
  tab.set_frame_rate(10)
  tab.click("Start shopping")
  hold(tab, "left", 2500ms)
  expect tab.texts(css(".fuss, .clock")) == ["Fuss 1%", "0:02"]
  expect tab.attribute("Mute", "aria-pressed") == "false"
  tab.click("Mute")
  tab.reload()
  tab.click("Start shopping")
  expect tab.attribute("Mute", "aria-pressed") == "true"
}

test "random clicks and keys don't break the page" {
  set_time_limit(120s)
  start_trip(frames_per_second: 4).run_random_steps(25)
}
