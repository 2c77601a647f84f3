import test_tabs { BrowserTab, css, wait }
import ../player {
  continue_from, drive_to, hold, is_inside, open_muted, open_on_phone, screen_sizes,
  spin_to_meltdown, start_on_phone, start_trip, steer_until,
}
import ../rules/goods { Treat }
import ../rules/headings { facing_north, facing_south, facing_west }
import ../rules/vector { Vector }
import ../rules/week { overspent_friday, spendthrift_week, week_on }

with test_tabs

test "the clock runs, and his fuss climbs with boredom until he whines" {
  set_time_limit(120s)
  tab = start_trip()
  tab.set_frame_rate(10)
  wait(61500ms)
  expect tab.texts(css(".fuss, .clock")) == ["Fuss 25%", "1:01"]
  expect tab.count(css(".alarmed, .speech")) == 0
  wait(106s)
  expect tab.texts(css(".fuss, .speech")) == ["Fuss 70%", "Go hooome!"]
  expect tab.count(css(".alarmed")) == 1
}

test "the list names just the groceries that are marked in the store" {
  set_time_limit(120s)
  tab = start_trip()
  names = tab.texts(css(".shopping-list li"))
  expect names.size == 9 and tab.count(css(".grocery")) == 9
  for name in names { expect tab.count(css(".grocery[data-name={name}]")) == 1 }
}

test "he wonders, then demands, and then acts innocent" {
  set_time_limit(120s)
  tab = start_trip()
  expect tab.is_visible("No cravings")
  drive_to(tab, 410.0, 700.0, facing_west)
  steer_until(tab, Vector { x: 410.0, y: 700.0 }, facing_south, () => tab.is_visible("Ooh?"))
  steer_until(tab, Vector { x: 410.0, y: 700.0 }, facing_south, () => tab.is_visible("BLOON!"))
  expect tab.texts(css(".craving")) == ["Balloon"]
  steer_until(tab, Vector { x: 410.0, y: 765.0 }, facing_south, () => tab.is_visible("La la la…"))
  expect tab.is_visible("No cravings")
}

test "on a small phone that's held sideways, the fuss meter's figure isn't cut off" {
  set_time_limit(120s)
  tab = start_on_phone()
  tab.resize(667, 375)
  wait(25s)
  expect tab.texts(css(".fuss")) == ["Fuss 10%"] and not tab.overflows_horizontally(css(".fuss"))
}

fn fits(tab: BrowserTab, width: Int, height: Int) -> Bool {
  tab.resize(width, height)
  boxes = tab.bounding_boxes(
    css(".dashboard :is(.face, .fuss, .cravings, ul, .clock, button, .today > *)")
  )
  boxes.all(box => boxes.count(other => other.overlaps(box)) == 1)
    and not tab.overflows_horizontally(css(".dashboard, .fuss, .cravings, .shopping-list, .today"))
}

test "on any screen, nothing on the dashboard is cut off or covers anything else" {
  set_time_limit(120s)
  tab = start_on_phone()

  // A meltdown gives the meter its widest figure, and by the west wall he can see no treats.
  hold(tab, "left", 500ms)
  wait(1s)
  spin_to_meltdown(tab)
  expect tab.texts(css(".fuss, .cravings")) == ["Fuss 100%", "No cravings"]
  expect screen_sizes().filter(((width, height)) => not fits(tab, width, height)) == []
}

test "on any screen, the day, the sale and the treat money fit on the dashboard too" {
  set_time_limit(120s)
  tab = open_on_phone()
  continue_from(tab, spendthrift_week(4))
  expect tab.texts(css(".today b")) == ["Friday", "$195.20 overspent"]
    and tab.is_visible("Treats 40% off")
  expect screen_sizes().filter(((width, height)) => not fits(tab, width, height)) == []

  // This is the narrowest screen that has them all on one line.
  expect fits(tab, 441, 800)
}

test "on the narrowest phone, Friday's dashboard shows the day, the sale and the overspending" {
  set_time_limit(120s)
  tab = open_on_phone()
  tab.resize(320, 568)
  continue_from(tab, overspent_friday())
  for text in ["Friday", "Skipped his nap", "Treats 40% off", "$7.77 overspent"] {
    expect tab.is_visible(text)
  }

  expect fits(tab, 320, 568)
  expect tab.bounding_boxes(css(".today > *")).all(it => 0.0 <= it.x <= 320.0 - it.width)
}

// These are the names that a screen reader gets, in order.
fn cravings(tab: BrowserTab) -> List<Text> { tab.texts(css(".cravings .craving .sr-only")) }

fn pictured(tab: BrowserTab) -> List<Text> {
  cravings(tab).filter(name => tab.is_visible(css(".cravings [data-item='{name}']")))
}

test "of five cravings, a small phone pictures the strongest and counts the rest" {
  set_time_limit(240s)
  tab = open_on_phone()
  tab.set_frame_rate(20)

  // On this Tuesday, the ice cream, the toffee and the cupcake are in a row north of the door.
  continue_from(tab, week_on(:tuesday, 27773, cravings: [:dinosaur, :duck]))
  for (x, heading, name) in [
    (120.0, 40.0.to_radians(), "Ice cream"),
    (230.0, facing_north, "Toffee"),
    (434.0, 110.0.to_radians(), "Cupcake"),
  ] {
    steer_until(tab, Vector { x, y: 700.0 }, heading, () => cravings(tab)[0] == name)
  }

  names: List<Text> = ["Cupcake", "Toffee", "Ice cream", "Dinosaur", "Rubber duck"]
  for (width, height, shown, count) in [
    (320, 568, 2, "+3"), (375, 667, 3, "+2"), (1280, 720, 5, ""),
  ] {
    tab.resize(width, height)
    expect cravings(tab) == names and pictured(tab) == names[..shown]
    expect tab.texts(css(".cravings .more")).join("") == count and fits(tab, width, height)
  }
}

fn expect_whole_cravings(tab: BrowserTab, count: Int) {
  row = tab.bounding_box(css(".cravings"))
  pictures = tab.bounding_boxes(css(".cravings .item-icon"))
  rest = count - pictures.size
  expect pictures.size >= min(count, 2) and pictures.all(it => it.width >= 28.0)
  expect tab.texts(css(".cravings .more")) == if rest == 0 { [] } else { ["+{rest}"] }

  things = if rest == 0 { pictures } else { pictures + [tab.bounding_box(css(".cravings .more"))] }
  expect things.all(it => is_inside(it, row))
  for i in 1..things.size { expect things[i - 1].x + things[i - 1].width <= things[i].x }

  // There was no room for another picture, whether beside the count or in its place.
  last = things[things.size - 1]
  expect rest == 0 or (rest >= 2 and row.x + row.width - (last.x + last.width) < 30.0)
}

// He craves everything in the store by the end of this. Each leg has the keys to hold, for how many
// tenths of a second, and for how many more he's left to stare.
const grand_tour: List<(Text, Int, Int)> = [
  ("up right", 2, 0), ("up", 2, 0), ("right", 6, 10), ("right", 16, 9), ("right", 19, 9),
  ("right", 8, 0), ("q", 8, 0), ("up", 20, 10), ("left", 8, 0), ("e", 4, 10), ("e", 4, 12),
  ("left", 9, 10), ("down", 3, 8), ("up", 3, 8), ("left", 8, 10), ("left", 9, 12), ("e", 4, 12),
]

test "however many cravings he has, as many as fit are whole, and the store stays put" {
  set_time_limit(480s)
  tab = start_on_phone()
  stages = [(320, 568), (430, 932), (568, 320), (1280, 720)].map(((width, height)) => {
    tab.resize(width, height)
    (width, height, tab.bounding_box(css(".stage")))
  })

  var count = 0
  for (keys, held, staring) in grand_tour {
    for key in keys.split(' ') { tab.key_down(key) }
    wait(100ms * held)
    for key in keys.split(' ') { tab.key_up(key) }
    wait(100ms * staring)
    if cravings(tab).size == count { continue }

    count = cravings(tab).size
    for (width, height, stage) in stages {
      expect fits(tab, width, height) and tab.bounding_box(css(".stage")) == stage
      expect_whole_cravings(tab, count)
    }
  }

  // On the wide screens, each has room for one more picture than the last.
  for (width, height) in screen_sizes() + List.filled_by(12, i => (1100 + 60 * i, 720)) {
    expect fits(tab, width, height)
    expect_whole_cravings(tab, 14)
    expect cravings(tab).sorted() == Treat.all.map(it => "{it.label}").sorted()
  }

  tab.resize(1920, 1080)
  expect pictured(tab).size == 14
}

// test/larger_text.sh runs the tests whose titles begin like this one's with larger text too.
test "at any text size, a phone's dashboard is whole on a Friday with two waking cravings" {
  set_time_limit(120s)
  tab = open_on_phone()
  continue_from(tab, overspent_friday(cravings: [:cupcake, :toffee]))
  expect tab.texts(css(".today b")) == ["Friday", "$7.77 overspent"]
  for (width, height) in [(375, 667), (320, 568)] {
    expect fits(tab, width, height) and pictured(tab) == ["Cupcake", "Toffee"]
    expect_whole_cravings(tab, 2)
  }
}

fn smallest_side(tab: BrowserTab, selector: Str) -> F64 {
  var smallest = 1000.0
  for box in tab.bounding_boxes(css(selector)) {
    smallest = min(smallest, min(box.width, box.height))
  }

  smallest
}

test "at any text size, on any screen, everything on the fullest dashboard is whole and readable" {
  set_time_limit(120s)
  is_touch = each(true, false)
  tab = if is_touch { open_on_phone() } else { open_muted() }
  smallest_button = if is_touch { 44.0 } else { 32.0 }
  continue_from(tab, spendthrift_week(4, cravings: [:cupcake, :toffee]))
  hold(tab, "left", 500ms)
  spin_to_meltdown(tab)
  expect tab.texts(css(".fuss, .money")) == ["Fuss 100%", "$195.20 overspent"]

  // The extra sizes are on both sides of the dashboard's own breaks.
  sizes = screen_sizes() + [
    (374, 667), (441, 800), (620, 900), (761, 900), (480, 320), (660, 360), (661, 360), (1280, 720),
  ]
  for (width, height) in sizes {
    expect fits(tab, width, height)
    expect_whole_cravings(tab, 2)
    boxes = tab.bounding_boxes(css(".minimap, .dashboard :is(ul, button, .today > *), .spinners"))
    expect boxes.all(box => boxes.count(other => other.overlaps(box)) == 1)
    expect smallest_side(tab, ".shopping-list svg") >= 24.0
    expect smallest_side(tab, ".dashboard button") >= smallest_button
    expect not tab.overflows_horizontally(css("html, .shopping-list li"))
  }
}

// That script expects this one to fail, since where there's room, the text grows.
test "at the usual text size, the dashboard's text is no larger than usual" {
  set_time_limit(120s)
  tab = open_muted()
  continue_from(tab, week_on(:tuesday, 0, cravings: [:duck]))
  expect tab.bounding_box(css(".wants")).width < 45.0
}
