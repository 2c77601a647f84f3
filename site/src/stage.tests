import test_tabs { BrowserTab, css, wait }
import ./measure { expect_after_each_resize, is_inside, screen_sizes }
import ./player {
  cart_degrees, cart_place, continue_from, drag, hold, open_on_phone, start_on_phone,
}
import ./rules/floor_plan
import ./rules/geometry { Point }
import ./rules/week { week_on }

with test_tabs

test "one thumb slides while the other spins, and each lets go by itself" {
  set_time_limit(120s)
  tab = start_on_phone()
  drag(tab, 20.0, -8.0)
  tab.finger_down("Spin right", 30.0, 30.0, finger: 2)
  wait(500ms)
  tab.finger_up(finger: 2)
  wait(1s)
  (place, degrees) = (cart_place(tab), cart_degrees(tab))
  expect degrees > -30.0

  wait(500ms)
  expect cart_place(tab).x > place.x + 40.0 and cart_degrees(tab).is_near(degrees, 1.0)
  expect tab.count(css(".joystick")) == 1
  tab.finger_up()
  expect tab.count(css(".joystick")) == 0
}

test "a second finger on the store neither steers nor ends the first one's drag" {
  set_time_limit(120s)
  tab = start_on_phone()
  drag(tab, 0.0, -60.0)
  tab.finger_down(css(".touchpad"), 200.0, 400.0, finger: 2)
  tab.finger_move(css(".touchpad"), 260.0, 400.0, finger: 2)
  wait(300ms)
  expect cart_place(tab).x == 170.0 and cart_place(tab).y < 785.0

  // Coasting alone would take it less than 45 units further.
  tab.finger_up(finger: 2)
  y = cart_place(tab).y
  wait(500ms)
  expect cart_place(tab).x == 170.0 and cart_place(tab).y < y - 65.0
  expect tab.count(css(".joystick")) == 1
}

test "a drag that's interrupted by a pause doesn't keep pushing" {
  set_time_limit(120s)
  tab = start_on_phone()
  drag(tab, 60.0, 0.0)
  tab.press("p")
  tab.press("p")
  wait(2s)
  expect cart_place(tab).x < 200.0
}

test "a touch that's canceled lets go of the stick and the button" {
  set_time_limit(120s)
  tab = start_on_phone()
  drag(tab, 60.0, 0.0)
  tab.finger_down("Spin left", 30.0, 30.0, finger: 2)
  wait(500ms)
  tab.cancel_touch()
  wait(1500ms)
  degrees = cart_degrees(tab)
  wait(500ms)
  expect degrees < -150.0 and cart_degrees(tab).is_near(degrees, 1.0)
  expect tab.count(css(".joystick")) == 0
}

test "on a phone, the view follows the cart" {
  set_time_limit(120s)
  tab = start_on_phone()
  drag(tab, 60.0, -8.0)
  wait(2500ms)
  cart = tab.bounding_box(css(".family"))
  expect cart_place(tab).x > 600.0 and (cart.x + cart.width / 2.0).is_near(195.0, 10.0)
  expect not tab.overflows_horizontally(css("html"))
}

test "dragging the mouse slides the cart" {
  set_time_limit(120s)
  tab = player.start_trip(frames_per_second: 10)
  tab.point_at(css(".touchpad"), 600.0, 300.0)
  tab.pointer_down()
  tab.point_at(css(".touchpad"), 600.0, 200.0)
  wait(1s)
  tab.pointer_up()
  expect cart_place(tab).x == 170.0 and cart_place(tab).y < 700.0
  expect tab.count(css(".joystick")) == 0
}

test "on a phone that's held sideways, the spin buttons don't cover the cart at the checkout" {
  set_time_limit(120s)
  tab = start_on_phone()
  tab.resize(667, 375)
  hold(tab, "up", 100ms)
  hold(tab, "right", 4800ms)
  wait(2s)
  expect floor_plan.checkout.has(cart_place(tab).rounded())
  cart = tab.bounding_box(css(".family"))
  expect not tab.bounding_boxes(css(".spinners button")).any(it => it.overlaps(cart))
}

fn shows_the_toddler(tab: BrowserTab) -> Bool {
  (head, stage) = (tab.bounding_box(css(".family .head")), tab.bounding_box(css(".stage")))
  is_inside(head, stage)
    and not tab.bounding_boxes(css(".spinners button, .minimap")).any(it => it.overlaps(head))
}

test "on any screen, the toddler is in sight and uncovered all the way round the store" {
  set_time_limit(480s)
  tab = open_on_phone()

  // In a week, the dashboard is a line taller, and a sale adds another on a narrow phone.
  button = each("Start shopping", "Shop a week", "Continue")
  if button == "Continue" { continue_from(tab, week_on(:thursday, 0)) } else { tab.tap(button) }

  // Each leg has a key, how long it's held, and roughly where the cart then comes to rest.
  for (key, time, x, y) in [
    ("up", 100ms, 170, 760),
    ("right", 1600ms, 590, 760),
    ("right", 3300ms, 1460, 760),
    ("q", 400ms, 1460, 760),
    ("up", 2300ms, 1460, 160),
    ("left", 2400ms, 830, 160),
    ("left", 2600ms, 140, 160),
  ] {
    hold(tab, key, time)
    wait(2s)
    expect cart_place(tab).rounded().is_within(40, Point { x, y })
    expect_after_each_resize(tab, screen_sizes(), () => shows_the_toddler(tab))
  }
}
