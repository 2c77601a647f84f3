// What the keys do in the dialogs: Enter, a key that's held, and the browser's shortcuts.
import test_tabs { BrowserTab, css, wait }
import ../player {
  continue_from, open_muted, open_with_week_on, spin_to_meltdown, spin_until, start_trip,
}
import ../rules/week { ended_day, spendthrift_week, week_after }

with test_tabs

type Screen = welcome | store | pause | scream | receipt | statement

fn open_at(screen: Screen) -> BrowserTab {
  if screen == :statement {
    tab = open_muted()
    continue_from(tab, spendthrift_week(5))
    wait(1100ms)
    return tab
  }

  tab = start_trip(mood: "Skipped his nap", frames_per_second: 10)
  if screen is :pause | :welcome { tab.click("Pause") }
  if screen == :welcome { tab.click("Abandon the cart") }
  if screen == :scream { spin_until(tab, () => tab.is_visible("WAAAAAH!")) }
  if screen == :receipt { spin_to_meltdown(tab) }
  tab
}

fn dialog_titles(tab: BrowserTab) -> List<Text> { tab.texts(css("dialog :is(h1, h2)")) }

test "wherever the focus is in a dialog, short of a button, Enter presses the main one" {
  set_time_limit(120s)
  screen = each(Screen.welcome, Screen.pause, Screen.receipt, Screen.statement)
  tab = open_at(screen)
  match each("as it opens", "on its title", "on the next thing that isn't a button") {
    "as it opens" => {}
    "on its title" => tab.click(css("dialog :is(h1, h2)"))
    else => {
      for _ in 0..4 {
        tab.press("tab")
        if tab.count(css("dialog :focus:not(button)")) == 1 { break }
      }

      // Some dialogs have nothing else to tab to.
      if tab.count(css("dialog :focus:not(button)")) == 0 { tab.focus(css("dialog .primary")) }
    }
  }

  tab.press("enter")
  wait(1500ms)
  if screen == :statement {
    expect dialog_titles(tab) == ["Past the Candy Aisle"]
  } else {
    expect dialog_titles(tab) == [] and tab.texts(css(".clock")) == ["0:01"]
  }
}

test "on Monday's receipt, Enter starts Tuesday" {
  set_time_limit(120s)
  tab = open_muted()
  tab.click("Shop a week")
  spin_to_meltdown(tab)
  tab.press("enter")
  expect tab.count(css("dialog")) == 0
  expect tab.texts(css(".clock, .today > b")) == ["0:00", "Tuesday"]
}

test "on a single trip's receipt, Enter starts the same list, unless it's on another button" {
  set_time_limit(120s)
  tab = start_trip(mood: "Skipped his nap", frames_per_second: 10)
  list = tab.texts(css(".shopping-list li"))
  spin_to_meltdown(tab)
  tab.press("enter")
  expect tab.count(css("dialog")) == 0 and tab.texts(css(".clock")) == ["0:00"]
  expect tab.texts(css(".shopping-list li")) == list

  spin_to_meltdown(tab)
  tab.press("tab")
  tab.press("tab")
  expect tab.is_focused("New trip")
  tab.press("enter")
  wait(2s)
  expect tab.is_visible("Start shopping") and tab.texts(css(".clock")) == ["0:00"]
}

fn open_fridays_receipt() -> BrowserTab {
  tab = open_muted()
  continue_from(tab, week_after(List.filled(4, ended_day(5, 30))))
  spin_to_meltdown(tab)
  tab
}

test "Enter doesn't close the statement in its first second, even from its button" {
  set_time_limit(120s)
  tab = open_fridays_receipt()
  tab.press("enter")
  expect tab.is_visible("Your week's statement")
  if each(false, true) { tab.focus("Done") }
  for time in [300ms, 650ms] {
    wait(time)
    tab.press("enter")
    expect tab.is_visible("Your week's statement")
  }

  wait(100ms)
  tab.press("enter")
  expect tab.is_visible("Start shopping")
}

// The wait lets the receipt appear under a key that went down during the scream.
test "however long a key is held, it never closes or opens a second screen" {
  set_time_limit(120s)
  tab = open_at(each(Screen.all))
  key = each("escape", "p", "enter", "space")
  tab.key_down(key)
  wait(2s)
  titles = dialog_titles(tab)
  for _ in 0..3 {
    tab.key_repeat(key)
    expect dialog_titles(tab) == titles
  }
}

test "holding Escape down pauses the trip, and leaves it paused" {
  tab = start_trip()
  tab.key_down("escape")
  tab.key_repeat("escape")
  wait(2s)
  expect tab.is_visible("Deep breaths") and tab.texts(css(".clock")) == ["0:00"]
}

test "a held Enter doesn't answer the question that it raised" {
  tab = open_with_week_on(:thursday)
  tab.focus("Shop a week")
  tab.key_down("enter")
  for _ in 0..3 {
    tab.key_repeat("enter")
    expect tab.is_visible("Replace your unfinished week?")
  }
}

test "a held key that closes the statement doesn't start a trip" {
  key = each("enter", "escape")
  tab = open_muted()
  continue_from(tab, spendthrift_week(5))
  if key == "enter" { wait(1100ms) }
  tab.focus("Done")
  tab.key_down(key)
  tab.key_repeat(key)
  expect tab.is_visible("Start shopping")
}

fn hold_enter(tab: BrowserTab) {
  tab.key_down("enter")
  for _ in 0..15 {
    wait(200ms)
    tab.key_repeat("enter")
  }

  tab.key_up("enter")
}

test "a held Enter goes from Friday's receipt to the statement, and another to the welcome" {
  set_time_limit(120s)
  tab = open_fridays_receipt()
  hold_enter(tab)
  expect tab.is_visible("Your week's statement")
  hold_enter(tab)
  expect tab.is_visible("Start shopping") and not tab.is_visible("Your week's statement")
}

test "no letter's shortcut in the browser closes or opens a screen" {
  set_time_limit(120s)
  tab = open_at(each(Screen.welcome, Screen.store, Screen.pause, Screen.receipt))
  titles = dialog_titles(tab)
  for modifier in ["ctrl", "alt", "meta"] {
    for letter in "abcdefghijklmnopqrstuvwxyz".chars {
      tab.press("{modifier}+{letter}")
      expect dialog_titles(tab) == titles
    }
  }
}

test "asking the browser to print doesn't end a pause" {
  tab = start_trip()
  tab.press("p")
  tab.press("ctrl+p")
  expect tab.is_visible("Deep breaths")
}
