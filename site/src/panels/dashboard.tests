import test_tabs { css, wait }
import ../player { drive_to, start_trip, steer_until }
import ../rules/headings { facing_south, facing_west }
import ../rules/vector { Vector }

with test_tabs

test "the clock runs, and his fuss climbs with boredom until he whines" {
  set_time_limit(120s)
  tab = start_trip()
  tab.set_frame_rate(10)
  wait(61500ms)
  expect tab.texts(css(".fuss, .clock")) == ["Fuss 25%", "1:01"]
  expect tab.count(css(".alarmed, .speech")) == 0
  wait(106s)
  expect tab.texts(css(".fuss, .speech")) == ["Fuss 70%", "Go hooome!"]
  expect tab.count(css(".alarmed")) == 1
}

test "the list names just the groceries that are marked in the store" {
  set_time_limit(120s)
  tab = start_trip()
  names = tab.texts(css(".shopping-list li"))
  expect names.size == 9 and tab.count(css(".grocery")) == 9
  for name in names { expect tab.count(css(".grocery[data-name={name}]")) == 1 }
}

test "he wonders, then demands, and then acts innocent" {
  set_time_limit(120s)
  tab = start_trip()
  expect tab.is_visible("No cravings")
  drive_to(tab, 410.0, 700.0, facing_west)
  steer_until(tab, Vector { x: 410.0, y: 700.0 }, facing_south, () => tab.is_visible("Ooh?"))
  steer_until(tab, Vector { x: 410.0, y: 700.0 }, facing_south, () => tab.is_visible("BLOON!"))
  expect tab.texts(css(".craving")) == ["Balloon"]
  steer_until(tab, Vector { x: 410.0, y: 765.0 }, facing_south, () => tab.is_visible("La la la…"))
  expect tab.is_visible("No cravings")
}
