// These check that styles/layout.css has room for the dashboard, whatever it shows.
import test_tabs { BrowserTab, css, wait }
import ./measure { dashboard_parts, is_dashboard_whole, is_inside, screen_sizes }
import ./panels/cravings { expect_whole_cravings, pictured }
import ./player { cart_place, continue_from, hold, open_muted, open_on_phone, spin_to_meltdown }
import ./rules/autopilot { route }
import ./rules/goods { Grocery }
import ./rules/week { overspent_friday, spendthrift_week, week_on }

with test_tabs

// What the dashboard has to find room for.
type Load = some_fuss | meltdown | overspending | two_cravings | most_overspending | everything

fn play_up_to(tab: BrowserTab, load: Load) {
  match load {
    :some_fuss => {
      tab.tap("Start shopping")
      tab.resize(667, 375)
      wait(25s)
      expect tab.texts(css(".fuss")) == ["Fuss 10%"]
    }
    :meltdown => {
      // A meltdown gives the meter its widest figure, and by the west wall he can see no treats.
      tab.tap("Start shopping")
      hold(tab, "left", 500ms)
      wait(1s)
      spin_to_meltdown(tab)
      expect tab.texts(css(".fuss, .cravings")) == ["Fuss 100%", "No cravings"]
    }
    :overspending => {
      tab.resize(320, 568)
      continue_from(tab, overspent_friday())
      for text in ["Friday", "Skipped his nap", "Treats 40% off", "$7.77 overspent"] {
        expect tab.is_visible(text)
      }
    }
    :two_cravings => {
      continue_from(tab, overspent_friday(cravings: [:cupcake, :toffee]))
      expect tab.texts(css(".today b")) == ["Friday", "$7.77 overspent"]
    }
    :most_overspending => {
      continue_from(tab, spendthrift_week(4))
      expect tab.texts(css(".today b")) == ["Friday", "$195.20 overspent"]
      expect tab.is_visible("Treats 40% off")
    }
    :everything => {
      continue_from(tab, spendthrift_week(4, cravings: [:cupcake, :toffee]))
      hold(tab, "left", 500ms)
      spin_to_meltdown(tab)
      expect tab.texts(css(".fuss, .money")) == ["Fuss 100%", "$195.20 overspent"]
    }
  }
}

fn smallest_side(tab: BrowserTab, selector: Str) -> F64 {
  var smallest = 1000.0
  for box in tab.bounding_boxes(css(selector)) {
    smallest = min(smallest, min(box.width, box.height))
  }

  smallest
}

fn sizes_for(load: Load) -> List<(Int, Int)> {
  // Each of these shows less than another load does, so it's measured only where room is shortest.
  if load is :some_fuss | :overspending | :two_cravings {
    return [(320, 568), (375, 667), (667, 375)]
  }

  // The extra sizes are on both sides of the dashboard's own breaks.
  screen_sizes() + [
    (374, 667), (441, 800), (620, 900), (761, 900), (480, 320), (660, 360), (661, 360), (1280, 720),
  ]
}

fn expect_room_for(load: Load, is_touch: Bool) {
  tab = if is_touch { open_on_phone() } else { open_muted() }
  play_up_to(tab, load)
  for (width, height) in sizes_for(load) {
    tab.resize(width, height)
    expect is_dashboard_whole(tab)
    expect tab.bounding_boxes(css(dashboard_parts)).all(it => 0.0 <= it.x <= F64(width) - it.width)
    expect smallest_side(tab, ".shopping-list svg") >= 24.0
    expect smallest_side(tab, ".dashboard button") >= if is_touch { 44.0 } else { 32.0 }
    expect not tab.overflows_horizontally(css("html, .shopping-list li"))
    if load is :two_cravings | :everything { expect_whole_cravings(tab, 2) }
    if load == :two_cravings { expect pictured(tab) == ["Cupcake", "Toffee"] }
  }
}

test "on any screen, everything on the dashboard is whole and readable" {
  set_time_limit(120s)
  load = each(Load.some_fuss, Load.meltdown, Load.overspending, Load.most_overspending)
  expect_room_for(load, true)
}

// test/larger_text.sh runs this one again with larger text, and finds it by its first words.
test "at any text size, on any screen, everything on the fullest dashboard is whole and readable" {
  set_time_limit(120s)
  (load, is_touch) =
    each((Load.two_cravings, true), (Load.everything, true), (Load.everything, false))
  expect_room_for(load, is_touch)
}

// Counting its coasting, the cart goes 263 units for each second that a key is held.
fn slide_by(tab: BrowserTab, distance: F64, less: Str, more: Str) {
  tenths = (distance.abs() / 26.3).round().to_int_clamped(0, 100)
  if tenths > 0 {
    hold(tab, if distance < 0.0 { less } else { more }, 100ms * tenths)
  }
}

// A test that measures runs in Chromium, where `do_the_shopping` would take five minutes. This
// looks at the page only once for each stop, and leaves out the last, which is the till.
fn fetch_everything(tab: BrowserTab) {
  names = tab.texts(css(".shopping-list li"))
  stops = route(Grocery.all.filter(it => names.has(it.label)))
  hold(tab, "e", 400ms)
  for stop in stops[..stops.size - 1] {
    gap = stop.at - cart_place(tab)
    slide_by(tab, gap.x, "left", "right")
    slide_by(tab, gap.y, "up", "down")
    wait(1800ms)
  }
}

test "the notice that everything is in the cart is whole, within the list's box" {
  set_time_limit(240s)
  tab = open_muted()

  // On this Monday it's enough to keep him facing west.
  continue_from(tab, week_on(:monday, 382))
  fetch_everything(tab)
  expect tab.count(css("del")) == 9
  for (width, height) in [(320, 568), (568, 320), (1280, 720)] {
    tab.resize(width, height)
    expect tab.is_visible("That's everything. To the checkout!")
    words = tab.bounding_box(css(".all-done span"))
    expect is_inside(words, tab.bounding_box(css(".shopping-list")))
    expect not tab.overflows_horizontally(css(".all-done"))
  }
}

// test/larger_text.sh expects this one to fail, since where there's room, the text grows.
test "at the usual text size, the dashboard's text is no larger than usual" {
  set_time_limit(120s)
  tab = open_muted()
  continue_from(tab, week_on(:tuesday, 0, cravings: [:duck]))
  expect tab.bounding_box(css(".wants")).width < 45.0
}
