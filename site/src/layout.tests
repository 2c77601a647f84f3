// These check that the layout has room for the dashboard, whatever it shows.
import test_tabs { BrowserTab, css, wait }
import ./measure { dashboard_parts, is_dashboard_whole, screen_sizes }
import ./panels/cravings { expect_whole_cravings, pictured }
import ./player { continue_from, hold, open_muted, open_on_phone, spin_to_meltdown }
import ./rules/week { overspent_friday, spendthrift_week, week_on }

with test_tabs

// What the dashboard has to find room for.
type Load = some_fuss | meltdown | overspending | two_cravings | most_overspending | everything

fn play_up_to(tab: BrowserTab, load: Load) {
  match load {
    :some_fuss => {
      tab.tap("Start shopping")
      tab.resize(667, 375)
      wait(25s)
      expect tab.texts(css(".fuss")) == ["Fuss 10%"]
    }
    :meltdown => {
      // A meltdown gives the meter its widest figure, and by the west wall he can see no treats.
      tab.tap("Start shopping")
      hold(tab, "left", 500ms)
      wait(1s)
      spin_to_meltdown(tab)
      expect tab.texts(css(".fuss, .cravings")) == ["Fuss 100%", "No cravings"]
    }
    :overspending => {
      tab.resize(320, 568)
      continue_from(tab, overspent_friday())
      for text in ["Friday", "Skipped his nap", "Treats 40% off", "$7.77 overspent"] {
        expect tab.is_visible(text)
      }
    }
    :two_cravings => {
      continue_from(tab, overspent_friday(cravings: [:cupcake, :toffee]))
      expect tab.texts(css(".today b")) == ["Friday", "$7.77 overspent"]
    }
    :most_overspending => {
      continue_from(tab, spendthrift_week(4))
      expect tab.texts(css(".today b")) == ["Friday", "$195.20 overspent"]
      expect tab.is_visible("Treats 40% off")
    }
    :everything => {
      continue_from(tab, spendthrift_week(4, cravings: [:cupcake, :toffee]))
      hold(tab, "left", 500ms)
      spin_to_meltdown(tab)
      expect tab.texts(css(".fuss, .money")) == ["Fuss 100%", "$195.20 overspent"]
    }
  }
}

fn smallest_side(tab: BrowserTab, selector: Str) -> F64 {
  var smallest = 1000.0
  for box in tab.bounding_boxes(css(selector)) {
    smallest = min(smallest, min(box.width, box.height))
  }

  smallest
}

fn sizes_for(load: Load) -> List<(Int, Int)> {
  // Each of these shows less than another load does, so it's measured only where room is shortest.
  if load is :some_fuss | :overspending | :two_cravings {
    return [(320, 568), (375, 667), (667, 375)]
  }

  // The extra sizes are on both sides of the dashboard's own breaks.
  screen_sizes() + [
    (374, 667), (441, 800), (620, 900), (761, 900), (480, 320), (660, 360), (661, 360), (1280, 720),
  ]
}

fn expect_room_for(load: Load, is_touch: Bool) {
  tab = if is_touch { open_on_phone() } else { open_muted() }
  play_up_to(tab, load)
  for (width, height) in sizes_for(load) {
    tab.resize(width, height)
    expect is_dashboard_whole(tab)
    expect tab.bounding_boxes(css(dashboard_parts)).all(it => 0.0 <= it.x <= F64(width) - it.width)
    expect smallest_side(tab, ".shopping-list svg") >= 24.0
    expect smallest_side(tab, ".dashboard button") >= if is_touch { 44.0 } else { 32.0 }
    expect not tab.overflows_horizontally(css("html, .shopping-list li"))
    if load is :two_cravings | :everything { expect_whole_cravings(tab, 2) }
    if load == :two_cravings { expect pictured(tab) == ["Cupcake", "Toffee"] }
  }
}

test "on any screen, everything on the dashboard is whole and readable" {
  set_time_limit(120s)
  load = each(Load.some_fuss, Load.meltdown, Load.overspending, Load.most_overspending)
  expect_room_for(load, true)
}

// test/larger_text.sh runs this one again with larger text, and finds it by its first words.
test "at any text size, on any screen, everything on the fullest dashboard is whole and readable" {
  set_time_limit(120s)
  (load, is_touch) =
    each((Load.two_cravings, true), (Load.everything, true), (Load.everything, false))
  expect_room_for(load, is_touch)
}

// That script expects this one to fail, since where there's room, the text grows.
test "at the usual text size, the dashboard's text is no larger than usual" {
  set_time_limit(120s)
  tab = open_muted()
  continue_from(tab, week_on(:tuesday, 0, cravings: [:duck]))
  expect tab.bounding_box(css(".wants")).width < 45.0
}
