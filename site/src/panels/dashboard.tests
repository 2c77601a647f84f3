import test_tabs { BrowserTab, css, wait }
import ../measure { expect_after_each_resize, is_dashboard_whole, screen_sizes }
import ../player {
  continue_from, drive_to, hold, open_muted, open_on_phone, spin_to_meltdown, start_on_phone,
  start_trip, steer_until,
}
import ../rules/headings { facing_south, facing_west }
import ../rules/vector { Vector }
import ../rules/week { overspent_friday, spendthrift_week, week_on }
import ./cravings { expect_whole_cravings, pictured }

with test_tabs

test "the clock runs, and his fuss climbs with boredom until he whines" {
  set_time_limit(120s)
  tab = start_trip()
  tab.set_frame_rate(10)
  wait(61500ms)
  expect tab.texts(css(".fuss, .clock")) == ["Fuss 25%", "1:01"]
  expect tab.count(css(".alarmed, .speech")) == 0
  wait(106s)
  expect tab.texts(css(".fuss, .speech")) == ["Fuss 70%", "Go hooome!"]
  expect tab.count(css(".alarmed")) == 1
}

test "the list names just the groceries that are marked in the store" {
  set_time_limit(120s)
  tab = start_trip()
  names = tab.texts(css(".shopping-list li"))
  expect names.size == 9 and tab.count(css(".grocery")) == 9
  for name in names { expect tab.count(css(".grocery[data-name={name}]")) == 1 }
}

test "he wonders, then demands, and then acts innocent" {
  set_time_limit(120s)
  tab = start_trip()
  expect tab.is_visible("No cravings")
  drive_to(tab, 410.0, 700.0, facing_west)
  steer_until(tab, Vector { x: 410.0, y: 700.0 }, facing_south, () => tab.is_visible("Ooh?"))
  steer_until(tab, Vector { x: 410.0, y: 700.0 }, facing_south, () => tab.is_visible("BLOON!"))
  expect tab.texts(css(".craving")) == ["Balloon"]
  steer_until(tab, Vector { x: 410.0, y: 765.0 }, facing_south, () => tab.is_visible("La la la…"))
  expect tab.is_visible("No cravings")
}

test "on a small phone that's held sideways, the fuss meter's figure isn't cut off" {
  set_time_limit(120s)
  tab = start_on_phone()
  tab.resize(667, 375)
  wait(25s)
  expect tab.texts(css(".fuss")) == ["Fuss 10%"] and not tab.overflows_horizontally(css(".fuss"))
}

test "on any screen, nothing on the dashboard is cut off or covers anything else" {
  set_time_limit(120s)
  tab = start_on_phone()

  // A meltdown gives the meter its widest figure, and by the west wall he can see no treats.
  hold(tab, "left", 500ms)
  wait(1s)
  spin_to_meltdown(tab)
  expect tab.texts(css(".fuss, .cravings")) == ["Fuss 100%", "No cravings"]
  expect_after_each_resize(tab, screen_sizes(), () => is_dashboard_whole(tab))
}

test "on any screen, the day, the sale and the treat money fit on the dashboard too" {
  set_time_limit(120s)
  tab = open_on_phone()
  continue_from(tab, spendthrift_week(4))
  expect tab.texts(css(".today b")) == ["Friday", "$195.20 overspent"]
    and tab.is_visible("Treats 40% off")
  expect_after_each_resize(tab, screen_sizes(), () => is_dashboard_whole(tab))

  // This is the narrowest screen that has them all on one line.
  tab.resize(441, 800)
  expect is_dashboard_whole(tab)
}

test "on the narrowest phone, Friday's dashboard shows the day, the sale and the overspending" {
  set_time_limit(120s)
  tab = open_on_phone()
  tab.resize(320, 568)
  continue_from(tab, overspent_friday())
  for text in ["Friday", "Skipped his nap", "Treats 40% off", "$7.77 overspent"] {
    expect tab.is_visible(text)
  }

  expect is_dashboard_whole(tab)
  expect tab.bounding_boxes(css(".today > *")).all(it => 0.0 <= it.x <= 320.0 - it.width)
}

// test/larger_text.sh runs the tests whose titles begin like this one's with larger text too.
test "at any text size, a phone's dashboard is whole on a Friday with two waking cravings" {
  set_time_limit(120s)
  tab = open_on_phone()
  continue_from(tab, overspent_friday(cravings: [:cupcake, :toffee]))
  expect tab.texts(css(".today b")) == ["Friday", "$7.77 overspent"]
  for (width, height) in [(375, 667), (320, 568)] {
    tab.resize(width, height)
    expect is_dashboard_whole(tab) and pictured(tab) == ["Cupcake", "Toffee"]
    expect_whole_cravings(tab, 2)
  }
}

fn smallest_side(tab: BrowserTab, selector: Str) -> F64 {
  var smallest = 1000.0
  for box in tab.bounding_boxes(css(selector)) {
    smallest = min(smallest, min(box.width, box.height))
  }

  smallest
}

test "at any text size, on any screen, everything on the fullest dashboard is whole and readable" {
  set_time_limit(120s)
  is_touch = each(true, false)
  tab = if is_touch { open_on_phone() } else { open_muted() }
  smallest_button = if is_touch { 44.0 } else { 32.0 }
  continue_from(tab, spendthrift_week(4, cravings: [:cupcake, :toffee]))
  hold(tab, "left", 500ms)
  spin_to_meltdown(tab)
  expect tab.texts(css(".fuss, .money")) == ["Fuss 100%", "$195.20 overspent"]

  // The extra sizes are on both sides of the dashboard's own breaks.
  sizes = screen_sizes() + [
    (374, 667), (441, 800), (620, 900), (761, 900), (480, 320), (660, 360), (661, 360), (1280, 720),
  ]
  for (width, height) in sizes {
    tab.resize(width, height)
    expect is_dashboard_whole(tab)
    expect_whole_cravings(tab, 2)
    expect smallest_side(tab, ".shopping-list svg") >= 24.0
    expect smallest_side(tab, ".dashboard button") >= smallest_button
    expect not tab.overflows_horizontally(css("html, .shopping-list li"))
  }
}

// That script expects this one to fail, since where there's room, the text grows.
test "at the usual text size, the dashboard's text is no larger than usual" {
  set_time_limit(120s)
  tab = open_muted()
  continue_from(tab, week_on(:tuesday, 0, cravings: [:duck]))
  expect tab.bounding_box(css(".wants")).width < 45.0
}
