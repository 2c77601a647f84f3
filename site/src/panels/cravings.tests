// The dashboard's row of cravings.
import test_tabs { BrowserTab, css, wait }
import ../measure { is_dashboard_whole, is_inside, screen_sizes }
import ../player { continue_from, open_on_phone, start_on_phone, steer_until }
import ../rules/goods { Treat }
import ../rules/headings { facing_north }
import ../rules/vector { Vector }
import ../rules/week { week_on }

with test_tabs

// These are the names that a screen reader gets, in order.
fn cravings(tab: BrowserTab) -> List<Text> { tab.texts(css(".cravings .craving .sr-only")) }

pub fn pictured(tab: BrowserTab) -> List<Text> {
  cravings(tab).filter(name => tab.is_visible(css(".cravings [data-item='{name}']")))
}

test "of five cravings, a small phone pictures the strongest and counts the rest" {
  set_time_limit(240s)
  tab = open_on_phone()
  tab.set_frame_rate(20)

  // On this Tuesday, the ice cream, the toffee and the cupcake are in a row north of the door.
  continue_from(tab, week_on(:tuesday, 27773, cravings: [:dinosaur, :duck]))
  for (x, heading, name) in [
    (120.0, 40.0.to_radians(), "Ice cream"),
    (230.0, facing_north, "Toffee"),
    (434.0, 110.0.to_radians(), "Cupcake"),
  ] {
    steer_until(tab, Vector { x, y: 700.0 }, heading, () => cravings(tab)[0] == name)
  }

  names: List<Text> = ["Cupcake", "Toffee", "Ice cream", "Dinosaur", "Rubber duck"]
  for (width, height, shown, count) in [
    (320, 568, 2, "+3"), (375, 667, 3, "+2"), (1280, 720, 5, ""),
  ] {
    tab.resize(width, height)
    expect cravings(tab) == names and pictured(tab) == names[..shown]
    expect tab.texts(css(".cravings .more")).join("") == count and is_dashboard_whole(tab)
  }
}

pub fn expect_whole_cravings(tab: BrowserTab, count: Int) {
  row = tab.bounding_box(css(".cravings"))
  pictures = tab.bounding_boxes(css(".cravings .item-icon"))
  rest = count - pictures.size
  expect pictures.size >= min(count, 2) and pictures.all(it => it.width >= 28.0)
  expect tab.texts(css(".cravings .more")) == if rest == 0 { [] } else { ["+{rest}"] }

  things = if rest == 0 { pictures } else { pictures + [tab.bounding_box(css(".cravings .more"))] }
  expect things.all(it => is_inside(it, row))
  for i in 1..things.size { expect things[i - 1].x + things[i - 1].width <= things[i].x }

  // There was no room for another picture, whether beside the count or in its place.
  last = things[things.size - 1]
  expect rest == 0 or (rest >= 2 and row.x + row.width - (last.x + last.width) < 30.0)
}

// He craves everything in the store by the end of this. Each leg has the keys to hold, for how many
// tenths of a second, and for how many more he's left to stare.
const grand_tour: List<(Text, Int, Int)> = [
  ("up right", 2, 0), ("up", 2, 0), ("right", 6, 10), ("right", 16, 9), ("right", 19, 9),
  ("right", 8, 0), ("q", 8, 0), ("up", 20, 10), ("left", 8, 0), ("e", 4, 10), ("e", 4, 12),
  ("left", 9, 10), ("down", 3, 8), ("up", 3, 8), ("left", 8, 10), ("left", 9, 12), ("e", 4, 12),
]

test "however many cravings he has, as many as fit are whole, and the store stays put" {
  set_time_limit(480s)
  tab = start_on_phone()
  stages = [(320, 568), (430, 932), (568, 320), (1280, 720)].map(((width, height)) => {
    tab.resize(width, height)
    (width, height, tab.bounding_box(css(".stage")))
  })

  var count = 0
  for (keys, held, staring) in grand_tour {
    for key in keys.split(' ') { tab.key_down(key) }
    wait(100ms * held)
    for key in keys.split(' ') { tab.key_up(key) }
    wait(100ms * staring)
    if cravings(tab).size == count { continue }

    count = cravings(tab).size
    for (width, height, stage) in stages {
      tab.resize(width, height)
      expect is_dashboard_whole(tab) and tab.bounding_box(css(".stage")) == stage
      expect_whole_cravings(tab, count)
    }
  }

  // On the wide screens, each has room for one more picture than the last.
  for (width, height) in screen_sizes() + List.filled_by(12, i => (1100 + 60 * i, 720)) {
    tab.resize(width, height)
    expect is_dashboard_whole(tab)
    expect_whole_cravings(tab, 14)
    expect cravings(tab).sorted() == Treat.all.map(it => "{it.label}").sorted()
  }

  tab.resize(1920, 1080)
  expect pictured(tab).size == 14
}
