import test_tabs { becomes_true, css, wait }
import ../player {
  cart_degrees, cart_place, continue_from, drive_to, numbers, open_muted, place_of, start_trip,
  steer_until,
}
import ../rules/headings { facing_north, facing_south, facing_west }
import ../rules/week { seed_that_puts, week_on }

with test_tabs

test "a treat's ring fills as he stares, and then he keeps a thread to it and reaches for it" {
  set_time_limit(120s)
  tab = start_trip()
  drive_to(tab, 410.0, 700.0, facing_west)
  expect tab.count(css(".treat .gauge, .craved, .memory, .arm")) == 0

  spot = Vector { x: 410.0, y: 700.0 }
  steer_until(tab, spot, facing_south, () => tab.count(css("[data-name=Balloon] .gauge")) == 1)
  steer_until(tab, spot, facing_south, () => tab.count(css(".craved")) == 1)
  expect tab.attribute(css(".craved"), "data-name") == "Balloon"
  expect numbers(tab, ".memory", "points")[..2] == [410.0, 824.0] and tab.count(css(".arm")) == 0

  // He's facing away by now, and his arm still goes south to the balloon.
  steer_until(tab, Vector { x: 410.0, y: 765.0 }, facing_north, () => tab.count(css(".arm")) == 1)
  player.hold(tab, "e", 200ms)
  expect player.cart_degrees(tab) > 30.0
  expect (player.cart_degrees(tab) + numbers(tab, ".arm", "transform")[0]).is_near(90.0, 10.0)
  wait(700ms)
  expect tab.attribute(css(".basket [data-item]"), "data-item") == "Balloon"
  expect tab.count(css(".craved, .memory, .arm")) == 0
}

test "a distraction's bar runs down only while he watches it" {
  set_time_limit(120s)
  tab = start_trip()
  drive_to(tab, 560.0, 700.0, facing_west)
  expect numbers(tab, "[data-name=pinwheel] .novelty", "width") == [60.0]
  steer_until(tab, Vector { x: 560.0, y: 700.0 }, facing_south, () => {
    numbers(tab, "[data-name=pinwheel] .novelty", "width") == [30.0]
  })

  wait(2600ms)
  expect tab.attribute(css(".stale"), "data-name") == "pinwheel"
  expect numbers(tab, "[data-name=lobsters] .novelty", "width") == [60.0]
}

test "the beam stops at a shelf" {
  set_time_limit(120s)
  tab = start_trip(frames_per_second: 20)
  drive_to(tab, 130.0, 420.0, facing_west)
  for point in numbers(tab, ".beam", "points")[2..].chunks(2) { expect point[0] == 64.0 }
}

test "the dotted line leads to a ghost until he glimpses the treat, and then he grabs it" {
  set_time_limit(120s)
  tab = open_muted(frames_per_second: 20)
  continue_from(tab, week_on(:tuesday, seed_that_puts(:donut, :tuesday, 66, 540), cravings: [
    :donut,
  ]))
  steer_until(tab, Vector { x: 130.0, y: 700.0 }, facing_south, () => cart_place(tab).y < 720.0)
  drive_to(tab, 125.0, 540.0, facing_south - 45.0.to_radians())
  wait(1s)
  expect cart_place(tab).rounded().is_within(78, place_of(tab, ".craved").rounded())
  expect tab.attribute(css(".ghost-treat"), "data-name") == "Donut"
  expect place_of(tab, ".ghost-treat") == Vector { x: 474.0, y: 228.0 }
  expect numbers(tab, ".memory", "points")[..2] == [474.0, 228.0]
  expect tab.count(css(".arm, .basket *")) == 0

  tab.key_down("e")
  expect becomes_true(2s, () => tab.count(css(".ghost-treat")) == 0)
  tab.key_up("e")
  expect numbers(tab, ".memory", "points")[..2] == [66.0, 540.0] and tab.count(css(".arm")) == 1
  wait(650ms)
  expect tab.attribute(css(".basket [data-item]"), "data-item") == "Donut"
}

test "his arm goes to a ghost, and he says so when he comes up empty" {
  set_time_limit(120s)
  tab = open_muted(frames_per_second: 20)
  continue_from(tab, week_on(:tuesday, seed_that_puts(:balloon, :tuesday, 1534, 200), cravings: [
    :balloon,
  ]))
  drive_to(tab, 410.0, 700.0, facing_west)
  steer_until(tab, Vector { x: 410.0, y: 765.0 }, facing_west, () => tab.count(css(".arm")) == 1)
  expect (cart_degrees(tab) + numbers(tab, ".arm", "transform")[0]).is_near(90.0, 20.0)
  wait(700ms)
  expect tab.texts(css(".speech, .cravings")) == ["No cravings", "Bloon all gone!"]
  expect tab.count(css(".ghost-treat, .memory, .arm, .basket *")) == 0
}

test "the beam starts at the seat and points out of the back" {
  tab = start_trip()
  points = numbers(tab, ".beam", "points")
  expect points[..2] == [170.0, 790.0]
  for point in points[2..].chunks(2) { expect point[1] > 1000.0 }
}
