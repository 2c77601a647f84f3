import test_tabs { BrowserTab, css, open_tab, wait }
import ./player {
  cart_place, continue_from, hold, open_muted, spin_to_meltdown, spin_until, start_trip,
}
import ./rules/week { spendthrift_week }

with test_tabs

test "the store has a sign on every shelf" {
  tab = open_tab("/")
  expect tab.count(css(".shelf-sign")) == 12
  expect tab.count(css(".shelf-sign", text: "Candy")) == 2
}

test "nothing moves until the trip is started" {
  tab = open_tab("/")
  hold(tab, "up", 2s)
  expect tab.texts(css(".clock")) == ["0:00"] and cart_place(tab).y == 790.0
}

test "a pause stops the clock, and the same key starts it again" {
  key = each("p", "escape")
  tab = start_trip()
  wait(1500ms)
  tab.press(key)
  wait(1m)
  expect tab.is_visible("Deep breaths") and tab.texts(css(".clock")) == ["0:01"]
  tab.press(key)
  wait(1s)
  expect not tab.is_visible("Deep breaths") and tab.texts(css(".clock")) == ["0:02"]
}

test "holding Escape down pauses the trip, and leaves it paused" {
  tab = start_trip()
  tab.key_down("escape")
  tab.key_repeat("escape")
  wait(2s)
  expect tab.is_visible("Deep breaths") and tab.texts(css(".clock")) == ["0:00"]
}

test "asking the browser to print doesn't end a pause" {
  tab = start_trip()
  tab.press("p")
  tab.press("ctrl+p")
  expect tab.is_visible("Deep breaths")
}

type Screen = welcome | store | pause | scream | receipt | statement

fn open_at(screen: Screen) -> BrowserTab {
  if screen == :statement {
    tab = open_muted()
    continue_from(tab, spendthrift_week(5))
    wait(1100ms)
    return tab
  }

  tab = start_trip(mood: "Skipped his nap", frames_per_second: 10)
  if screen is :pause | :welcome { tab.click("Pause") }
  if screen == :welcome { tab.click("Abandon the cart") }
  if screen == :scream { spin_until(tab, () => tab.is_visible("WAAAAAH!")) }
  if screen == :receipt { spin_to_meltdown(tab) }
  tab
}

fn dialog_titles(tab: BrowserTab) -> List<Text> { tab.texts(css("dialog :is(h1, h2)")) }

// The wait lets the receipt appear under a key that went down during the scream.
test "however long a key is held, it never closes or opens a second screen" {
  set_time_limit(120s)
  tab = open_at(each(Screen.all))
  key = each("escape", "p", "enter", "space")
  tab.key_down(key)
  wait(2s)
  titles = dialog_titles(tab)
  for _ in 0..3 {
    tab.key_repeat(key)
    expect dialog_titles(tab) == titles
  }
}

test "wherever the focus is in a dialog, short of a button, Enter presses the main one" {
  set_time_limit(120s)
  screen = each(Screen.welcome, Screen.pause, Screen.receipt, Screen.statement)
  tab = open_at(screen)
  match each("as it opens", "on its title", "on the next thing that isn't a button") {
    "as it opens" => {}
    "on its title" => tab.click(css("dialog :is(h1, h2)"))
    else => {
      for _ in 0..4 {
        tab.press("tab")
        if tab.count(css("dialog :focus:not(button)")) == 1 { break }
      }

      // Some dialogs have nothing else to tab to.
      if tab.count(css("dialog :focus:not(button)")) == 0 { tab.focus(css("dialog .primary")) }
    }
  }

  tab.press("enter")
  wait(1500ms)
  if screen == :statement {
    expect dialog_titles(tab) == ["Past the Candy Aisle"]
  } else {
    expect dialog_titles(tab) == [] and tab.texts(css(".clock")) == ["0:01"]
  }
}

test "no letter's shortcut in the browser closes or opens a screen" {
  set_time_limit(120s)
  tab = open_at(each(Screen.welcome, Screen.store, Screen.pause, Screen.receipt))
  titles = dialog_titles(tab)
  for modifier in ["ctrl", "alt", "meta"] {
    for letter in "abcdefghijklmnopqrstuvwxyz".chars {
      tab.press("{modifier}+{letter}")
      expect dialog_titles(tab) == titles
    }
  }
}

test "leaving the tab pauses the trip, and lets go of the keys" {
  tab = start_trip()
  tab.key_down("up")
  tab.hide()
  tab.show()
  tab.click("Keep shopping")
  wait(2s)
  expect cart_place(tab).y > 780.0
}

test "an abandoned cart goes back to the door, with a new list" {
  tab = start_trip()
  list = tab.texts(css(".shopping-list li"))
  hold(tab, "up", 2s)
  tab.click("Pause")
  tab.click("Abandon the cart")
  tab.click("Start shopping")
  expect tab.texts(css(".fuss, .clock")) == ["Fuss 0%", "0:00"] and cart_place(tab).y == 790.0
  expect tab.texts(css(".shopping-list li")) != list
}

test "on a slow screen, the game slows down rather than skipping ahead" {
  tab = start_trip(frames_per_second: 2)
  wait(13s)
  expect tab.texts(css(".clock")) == ["0:02"]
}

test "he tires sooner if he skipped his nap" {
  tab = start_trip(mood: "Skipped his nap")
  wait(10s)
  expect tab.texts(css(".fuss")) == ["Fuss 13%"]
}

test "a damaged record is ignored" {
  tab = open_tab("/")
  tab.store(:local, "candy-aisle-records", `{"bests":[{"mood":"hungry","stars":2,"ticks":3900}]}`)
  expect tab.texts(css(".best")) == ["★★ 1:05"]
  tab.store(:local, "candy-aisle-records", `{"bests":[{"mood":"hungry","stars":-2,"ticks":3900}]}`)
  tab.reload()
  expect tab.count(css(".best")) == 0 and tab.is_visible("Start shopping")
}

test "sound starts on, a crash can be played, and muting is remembered" {
  set_time_limit(120s)
  tab = open_tab("/")
  tab.set_frame_rate(10)
  tab.click("Start shopping")
  hold(tab, "left", 2500ms)
  expect tab.texts(css(".fuss, .clock")) == ["Fuss 1%", "0:02"]
  expect tab.attribute("Mute", "aria-pressed") == "false"
  tab.click("Mute")
  tab.reload()
  tab.click("Start shopping")
  expect tab.attribute("Mute", "aria-pressed") == "true"
}

test "random clicks and keys don't break the page" {
  set_time_limit(120s)
  start_trip(frames_per_second: 4).run_random_steps(25)
}
