import test_tabs { wait }
import ./player { cart_degrees, cart_place, hold, start_trip }

with test_tabs

test "each sliding key moves the cart its own way, without turning it" {
  (key, x, y) = each(
    ("left", -1.0, 0.0),
    ("right", 1.0, 0.0),
    ("up", 0.0, -1.0),
    ("down", 0.0, 1.0),
    ("a", -1.0, 0.0),
    ("d", 1.0, 0.0),
    ("w", 0.0, -1.0),
    ("s", 0.0, 1.0),
  )
  tab = start_trip()
  from = cart_place(tab)
  hold(tab, key, 400ms)
  expect (cart_place(tab) - from - Vector { x, y } * 28.0).length() < 5.0
  expect cart_degrees(tab) == -90.0
}

test "each spinning key turns the cart on the spot" {
  (key, turn) = each(("q", -78.0), ("j", -78.0), ("e", 78.0), ("l", 78.0))
  tab = start_trip()
  from = cart_place(tab)
  hold(tab, key, 500ms)
  expect cart_degrees(tab).is_near(turn - 90.0, 8.0) and cart_place(tab) == from
}

test "letting go of one of two keys for the same direction keeps pushing" {
  tab = start_trip()
  tab.key_down("w")
  hold(tab, "up", 50ms)
  wait(1s)
  expect cart_place(tab).y < 650.0
}

test "a browser's shortcut doesn't steer" {
  tab = start_trip()
  from = cart_place(tab)
  tab.key_down(each("ctrl", "alt", "meta"))
  hold(tab, "d", 400ms)
  expect cart_place(tab) == from
}
