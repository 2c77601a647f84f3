// Helpers that play the game as a person does: by the keys, and by what's drawn.
import json
import test_tabs { BrowserTab, becomes_true, css, open_blank_tab, open_tab, wait }
import ./rules/autopilot { route }
import ./rules/geometry { Point }
import ./rules/goods { Grocery, Treat }
import ./rules/headings { facing_east, facing_south, facing_west }
import ./rules/vector { Vector }
import ./rules/week { Week, Weekday, week_on }

pub fn start_trip(mood: Str = "Just napped", frames_per_second: Int = 60) -> BrowserTab {
  tab = open_muted(frames_per_second: frames_per_second)
  tab.click(mood)
  tab.click("Start shopping")
  tab
}

// Sound would move the test to Chromium, which is much slower.
pub fn open_muted(frames_per_second: Int = 10) -> BrowserTab {
  tab = open_tab("/")
  tab.set_frame_rate(frames_per_second)
  tab.store(:local, "candy-aisle-muted", "true")
  tab
}

pub fn continue_from(tab: BrowserTab, week: Week) {
  tab.store(:local, "candy-aisle-week", json.encode(week))
  tab.click("Continue")
}

// This stops at the welcome screen, with the week saved.
pub fn open_with_week_on(day: Weekday) -> BrowserTab {
  tab = open_muted()
  continue_from(tab, week_on(day, 0))
  tab.reload()
  tab
}

pub fn spin_until(tab: BrowserTab, is_done: fn() -> Bool) {
  tab.key_down("e")
  expect becomes_true(30s, is_done)
  tab.key_up("e")
}

// Ends the trip, and waits for its receipt. That takes a while, so it lowers the frame rate.
pub fn spin_to_meltdown(tab: BrowserTab) {
  tab.set_frame_rate(10)
  spin_until(tab, () => tab.is_visible("Meltdown!"))
  expect tab.count(css(".receipt")) == 1
}

pub fn printed(tab: BrowserTab, part: Str) -> List<Text> {
  tab.texts(css("[aria-label='{part}'] li"))
}

// The dashboard's day, mood, sale and treat money. A single trip has none of them.
pub fn day_line(tab: BrowserTab) -> List<Text> {
  tab.texts(css(".today > :not(:last-child), .money"))
}

pub fn open_on_phone() -> BrowserTab {
  tab = open_blank_tab()
  tab.add_touch_screen()
  tab.resize(390, 780)
  tab.visit("/")
  tab.set_frame_rate(10)
  tab
}

pub fn start_on_phone() -> BrowserTab {
  tab = open_on_phone()
  tab.tap("Start shopping")
  tab
}

// Puts a finger on the store, moves it this far, and leaves it there.
pub fn drag(tab: BrowserTab, dx: F64, dy: F64) {
  tab.finger_down(css(".touchpad"), 100.0, 300.0)
  tab.finger_move(css(".touchpad"), 100.0 + dx, 300.0 + dy)
}

pub fn hold(tab: BrowserTab, key: Str, time: Duration) {
  tab.key_down(key)
  wait(time)
  tab.key_up(key)
}

// All the numbers in an attribute, such as the three in "translate(1,2) rotate(3)".
pub fn numbers(tab: BrowserTab, selector: Str, attribute: Str) -> List<F64> {
  var text = tab.attribute(css(selector), attribute) else panic("there's no such attribute")
  for separator in ["(", ")", ","] { text = text.replace(separator, " ") }
  text.split(' ').list().filter_map(word => word.to_float())
}

pub fn place_of(tab: BrowserTab, selector: Str) -> Vector {
  found = numbers(tab, selector, "transform")
  Vector { x: found[0], y: found[1] }
}

// The place of each element that the selector matches, when they're siblings of one kind.
pub fn places_of(tab: BrowserTab, selector: Str) -> List<Point> {
  List.filled_by(
    tab.count(css(selector)),
    i => place_of(tab, "{selector}:nth-child({i + 1} of {selector})").rounded(),
  )
}

pub fn spots(tab: BrowserTab) -> List<Point> {
  Treat.all.map(it => place_of(tab, ".treat[data-name='{it.label}']").rounded())
}

// This is all that sets one day apart from another.
pub fn setting(tab: BrowserTab) -> (List<Text>, List<Point>) {
  (day_line(tab) + tab.texts(css(".shopping-list li, .craving")), spots(tab))
}

pub fn cart_place(tab: BrowserTab) -> Vector { place_of(tab, ".family") }
pub fn cart_degrees(tab: BrowserTab) -> F64 { numbers(tab, ".family", "transform")[2] }

// Holds whichever keys lead toward a place, and turn the cart's nose toward `heading`, a few frames
// at a time, until `is_done` says so.
pub fn steer_until(tab: BrowserTab, goal: Vector, heading: F64, is_done: fn() -> Bool) {
  var last_place = cart_place(tab), last_degrees = cart_degrees(tab)
  for _ in 0..400 {
    if is_done() { return }
    (place, facing) = (cart_place(tab), cart_degrees(tab))

    // The cart drifts, so this aims from where it's about to be.
    error = goal - place - (place - last_place) * 5.0
    turn = heading.to_degrees() - facing - (facing - last_degrees) * 3.0
    keys =
      key_for(error.x, "left", "right") + key_for(error.y, "up", "down") + key_for(turn, "q", "e")
    for key in keys { tab.key_down(key) }
    wait(50ms)
    for key in keys { tab.key_up(key) }
    (last_place, last_degrees) = (place, facing)
  }

  panic("the cart is stuck at {cart_place(tab).x}, {cart_place(tab).y}")
}

fn key_for(error: F64, less: Str, more: Str) -> List<Text> {
  if error.abs() < 6.0 { [] } else if error < 0.0 { [less] } else { [more] }
}

pub fn drive_to(tab: BrowserTab, x: F64, y: F64, heading: F64) {
  goal = Vector { x, y }
  steer_until(tab, goal, heading, () => (cart_place(tab) - goal).length() < 15.0)
}

// Lets him grab a treat that stands along the front of the store.
pub fn grab_at_the_front(tab: BrowserTab, x: F64, label: Str) {
  drive_to(tab, x, 700.0, facing_west)
  steer_until(tab, Vector { x, y: 770.0 }, facing_south, () => {
    tab.count(css(".basket [data-item={label}]")) == 1
  })
}

// Fetches everything on the list and pays, with the toddler facing east all the way.
pub fn do_the_shopping(tab: BrowserTab) {
  names = tab.texts(css(".shopping-list li"))
  for stop in route(Grocery.all.filter(it => names.has(it.label))) {
    if stop.picks is some(grocery) {
      steer_until(tab, stop.at, facing_east, () => tab.texts(css("del")).has(grocery.label))
    } else {
      drive_to(tab, stop.at.x, stop.at.y, facing_east)
    }
  }

  expect tab.is_visible("That's everything. To the checkout!") and tab.is_visible("Pay here")
  wait(3s)
}
