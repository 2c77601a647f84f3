// These press the dashboard's Pause and Mute.
import test_tabs { BrowserTab, css, wait }
import ../player { cart_degrees, cart_place, drag, start_on_phone, start_trip }

with test_tabs

// This finger is the last one, so that the others are free to rest anywhere.
fn tap_with_a_spare_finger(tab: BrowserTab, button: Str) {
  tab.finger_down(button, 22.0, 22.0, finger: 10)
  tab.finger_up(finger: 10)
}

fn is_muted(tab: BrowserTab) -> Bool { tab.attribute("Mute", "aria-pressed") == "true" }

test "Pause works while a finger drags in the store, and lifting that finger presses nothing" {
  set_time_limit(120s)
  tab = start_on_phone()
  drag(tab, 60.0, 0.0)
  wait(500ms)
  tap_with_a_spare_finger(tab, "Pause")
  expect tab.is_visible("Deep breaths")
  wait(2s)
  tab.finger_up()
  wait(2s)
  expect tab.is_visible("Deep breaths") and tab.texts(css(".clock")) == ["0:00"]

  // It coasts to a stop.
  tab.tap("Keep shopping")
  wait(3s)
  place = cart_place(tab)
  wait(1s)
  expect place.x > 200.0 and (cart_place(tab) - place).length() < 1.0
}

test "Mute works while a finger holds a spin button, and the cart goes on spinning" {
  set_time_limit(120s)
  tab = start_on_phone()
  tab.finger_down("Spin left", 30.0, 30.0)
  for should_be_muted in [true, false] {
    wait(500ms)
    tap_with_a_spare_finger(tab, "Mute")
    degrees = cart_degrees(tab)
    wait(500ms)
    expect is_muted(tab) == should_be_muted and cart_degrees(tab) < degrees - 100.0
  }

  tab.finger_up()
  tab.tap("Mute")
  expect is_muted(tab)
  tab.click("Mute")
  expect not is_muted(tab)
}

// Each is a target, and a point in it.
fn resting_places() -> List<(Text, F64, F64)> {
  [(css(".touchpad"), 240.0, 280.0), ("Spin right", 30.0, 30.0), (css(".fuss"), 10.0, 10.0)]
}

test "whichever fingers are down, a tap on any of the dashboard's buttons does one thing" {
  set_time_limit(120s)
  tab = start_on_phone()
  expect tab.count(css(".dashboard button")) == 2
  for down in 0..8 {
    fingers = [0, 1, 2].filter(it => (down >> it) % 2 == 1)
    for finger in fingers {
      (target, x, y) = resting_places()[finger]
      tab.finger_down(target, x, y, finger: finger + 1)
    }

    // A finger that slides off a button hasn't tapped it.
    for button in ["Mute", "Pause"] {
      tab.finger_down(button, 22.0, 22.0, finger: 10)
      tab.finger_move(button, 22.0, 90.0, finger: 10)
      tab.finger_up(finger: 10)
      expect not is_muted(tab) and not tab.is_visible("Deep breaths")
    }

    for should_be_muted in [true, false] {
      tap_with_a_spare_finger(tab, "Mute")
      wait(100ms)
      expect is_muted(tab) == should_be_muted
    }

    tap_with_a_spare_finger(tab, "Pause")
    for finger in fingers { tab.finger_up(finger: finger + 1) }
    wait(1s)
    expect tab.is_visible("Deep breaths")
    tab.tap("Keep shopping")
    wait(500ms)
  }
}

test "the mouse and the keyboard press each of the dashboard's buttons once" {
  set_time_limit(120s)
  tab = start_trip()
  expect is_muted(tab)
  way = each("click", "enter", "space")
  for button in ["Mute", "Pause"] {
    if way == "click" { tab.click(button) } else { tab.press_in(button, way) }
  }

  expect not is_muted(tab) and tab.is_visible("Deep breaths")
}
