import test_tabs { BoundingBox, BrowserTab, becomes_true, css, wait }
import ../measure { dashboard_parts, is_inside, screen_sizes }
import ../player {
  cart_place, continue_from, drag, drive_to, hold, numbers, open_muted, open_on_phone, places_of,
  start_on_phone, steer_until,
}
import ../rules/floor_plan
import ../rules/geometry { Point }
import ../rules/goods { Treat }
import ../rules/headings { facing_west }
import ../rules/vector { Vector }
import ../rules/week { spendthrift_week, week_on }

with test_tabs

// Whether each match is wholly in the store's window, and clear of the map.
fn can_see(tab: BrowserTab, selector: Str) -> Bool {
  (stage, map) = (tab.bounding_box(css(".stage")), tab.bounding_box(css(".minimap")))
  tab.bounding_boxes(css(selector)).all(it => is_inside(it, stage) and not it.overlaps(map))
}

fn slide(tab: BrowserTab, key: Str, time: Duration) {
  hold(tab, key, time)
  wait(1500ms)
}

test "from the corner by the bakery, the cupcake that he stares at can be seen with its ring" {
  set_time_limit(120s)
  tab = start_on_phone()
  slide(tab, "left", 200ms)
  slide(tab, "up", 2500ms)
  expect cart_place(tab).rounded().is_within(15, Point { x: 127, y: 142 })
  hold(tab, "q", 400ms)
  expect becomes_true(1s, () => tab.is_visible("Ooh?"))
  for (width, height) in [(375, 667), (320, 568), (360, 640), (390, 664)] {
    tab.resize(width, height)
    expect tab.count(css(".treat[data-name=Cupcake] .gauge")) == 1
    expect can_see(tab, ".treat[data-name=Cupcake], .family, .speech")
    expect tab.is_visible(css(".minimap"))
  }
}

// This leaves him by the bakery, facing west. Bread is on the list, and he remembers both of his
// cravings along the back of the store.
fn go_to_the_back_wall() -> BrowserTab {
  tab = open_on_phone()
  tab.resize(320, 568)
  continue_from(tab, week_on(:friday, 14, cravings: [:cupcake, :donut]))
  hold(tab, "e", 400ms)
  slide(tab, "left", 200ms)
  slide(tab, "up", 2400ms)
  tab
}

test "on the narrowest phone, the cart and his shouts can be seen all along the back wall" {
  set_time_limit(120s)
  tab = go_to_the_back_wall()
  var shouts = 0
  tab.key_down("right")
  for _ in 0..25 {
    wait(200ms)
    expect can_see(tab, ".family, .speech")
    if tab.is_visible("CAKE!") or tab.is_visible("DOH-DOH!") { shouts += 1 }
  }

  expect shouts >= 5 and cart_place(tab).x > 1200.0 and cart_place(tab).y < 170.0
}

test "on the narrowest phone, the bread can be seen as it's picked from either side" {
  set_time_limit(120s)
  tab = go_to_the_back_wall()
  tab.set_frame_rate(20)
  x = each(285.0, 375.0)
  drive_to(tab, x, 165.0, facing_west)
  bread = ".grocery[data-name=Bread]"
  steer_until(tab, Vector { x, y: 95.0 }, facing_west, () => tab.count(css("{bread} .gauge")) == 1)
  for _ in 0..7 {
    expect can_see(tab, bread)
    wait(100ms)
  }

  expect becomes_true(1s, () => tab.texts(css("del")).has("Bread"))
}

// Whatever can be seen of the store is in its window, so a map that's clear of that hides nothing.
fn has_a_place_of_its_own(tab: BrowserTab, width: Int, height: Int) -> Bool {
  map = tab.bounding_box(css(".minimap"))
  everything = tab.bounding_boxes(css("{dashboard_parts}, .stage, button"))
  map.width >= 140.0
    and map.height >= 80.0
    and is_inside(map, BoundingBox { x: 0.0, y: 0.0, width: F64(width), height: F64(height) })
    and everything.filter(it => it.overlaps(map)) == [map]
}

test "every small screen has a whole map, which covers no part of the store and never moves" {
  set_time_limit(120s)
  is_touch = each(true, false)
  tab = if is_touch { open_on_phone() } else { open_muted() }
  if each(true, false) {
    continue_from(tab, spendthrift_week(4))
  } else {
    tab.click("Start shopping")
  }

  sizes = screen_sizes()
    + [(760, 900), (761, 900), (900, 1200), (901, 1200), (600, 600), (900, 700)]
    + [(1280, 560), (1280, 561), (1280, 644), (1280, 645)]
  var places = List<((Int, Int), BoundingBox)>()
  for (width, height) in sizes {
    tab.resize(width, height)
    is_small = width <= 900 or height <= (if is_touch { 644 } else { 560 })
    expect tab.is_visible(css(".minimap")) == is_small
    if is_small {
      places.push(((width, height), tab.bounding_box(css(".minimap"))))
    }

    expect not is_small or has_a_place_of_its_own(tab, width, height)
  }

  hold(tab, "up", 200ms)
  hold(tab, "right", 4s)
  expect cart_place(tab).x > 900.0
  for ((width, height), place) in places {
    tab.resize(width, height)
    expect tab.bounding_box(css(".minimap")) == place
  }
}

test "a phone's map shows every treat where it stands" {
  set_time_limit(120s)
  tab = start_on_phone()
  expect places_of(tab, ".map-treat") == Treat.all.map(floor_plan.treat_place)
  expect tab.bounding_boxes(css(".map-treat")).all(it => it.width > 6.0)
}

test "a phone's map follows the cart" {
  set_time_limit(120s)
  tab = start_on_phone()
  drag(tab, 60.0, -8.0)
  wait(2500ms)
  expect tab.bounding_box(css(".minimap")).width > 100.0 and tab.count(css(".minimap .goal")) == 9
  expect cart_place(tab).x > 600.0 and numbers(tab, ".you", "cx")[0].is_near(cart_place(tab).x, 6.0)
}

test "a drag steers from the strip that the map is in, too" {
  set_time_limit(120s)
  tab = start_on_phone()
  tab.resize(667, 375)
  tab.finger_down(css(".touchpad"), 580.0, 40.0)
  tab.finger_move(css(".touchpad"), 640.0, 40.0)
  wait(500ms)
  expect cart_place(tab).x > 200.0
}
