import test_tabs { css, wait }
import ../player {
  drive_to, facing_north, facing_south, facing_west, numbers, start_trip, steer_until,
}

with test_tabs

test "a treat's ring fills as he stares, and then he keeps a thread to it and reaches for it" {
  set_time_limit(120s)
  tab = start_trip()
  drive_to(tab, 410.0, 700.0, facing_west)
  expect tab.count(css(".treat .gauge, .craved, .memory, .arm")) == 0

  spot = Vector { x: 410.0, y: 700.0 }
  steer_until(tab, spot, facing_south, () => tab.count(css("[data-name=Balloon] .gauge")) == 1)
  steer_until(tab, spot, facing_south, () => tab.count(css(".craved")) == 1)
  expect tab.attribute(css(".craved"), "data-name") == "Balloon"
  expect numbers(tab, ".memory", "points")[..2] == [410.0, 824.0] and tab.count(css(".arm")) == 0

  // He's facing away by now, and his arm still goes south to the balloon.
  steer_until(tab, Vector { x: 410.0, y: 765.0 }, facing_north, () => tab.count(css(".arm")) == 1)
  player.hold(tab, "e", 200ms)
  expect player.cart_degrees(tab) > 30.0
  expect (player.cart_degrees(tab) + numbers(tab, ".arm", "transform")[0]).is_near(90.0, 10.0)
  wait(700ms)
  expect tab.attribute(css(".basket [data-item]"), "data-item") == "Balloon"
  expect tab.count(css(".craved, .memory, .arm")) == 0
}

test "a distraction's bar runs down only while he watches it" {
  set_time_limit(120s)
  tab = start_trip()
  drive_to(tab, 560.0, 700.0, facing_west)
  expect numbers(tab, "[data-name=pinwheel] .novelty", "width") == [60.0]
  steer_until(tab, Vector { x: 560.0, y: 700.0 }, facing_south, () => {
    numbers(tab, "[data-name=pinwheel] .novelty", "width") == [30.0]
  })

  wait(2600ms)
  expect tab.attribute(css(".stale"), "data-name") == "pinwheel"
  expect numbers(tab, "[data-name=lobsters] .novelty", "width") == [60.0]
}

test "the beam stops at a shelf" {
  set_time_limit(120s)
  tab = start_trip(frames_per_second: 20)
  drive_to(tab, 130.0, 420.0, facing_west)
  for point in numbers(tab, ".beam", "points")[2..].chunks(2) { expect point[0] == 64.0 }
}
