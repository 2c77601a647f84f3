import ./geometry { Coordinate }

const seat = Point { x: 0, y: 0 }

fn after(take temptation: Temptation, ticks: Int, is_seen: Bool) -> Temptation {
  var later = temptation
  for _ in 0..ticks { later = later.after_tick(is_seen) }
  later
}

fn stared_at(x: Coordinate, ticks: Int) -> Temptation {
  after(Temptation(:cookie, Point { x, y: 0 }), ticks, true)
}

test "a craving takes 42 ticks of looking" {
  expect not stared_at(10, 41).is_craved()
  expect stared_at(10, 42).is_craved()
}

test "glimpses add up, unless he has had time to lose interest" {
  expect after(after(stared_at(10, 30), 12, false), 14, true).is_craved()
  expect not after(after(stared_at(10, 30), 600, false), 41, true).is_craved()
}

test "a craving grows while he looks, and fades but stays when he doesn't" {
  expect stared_at(10, 52).strength() == 460
  expect stared_at(10, 500).strength() == 1000
  expect after(stared_at(10, 500), 5000, false).strength() == 100
}

test "he reaches past a nearer craving for a stronger one, but not beyond his arm" {
  expect reach_for([stared_at(5, 50), stared_at(78, 60), stared_at(79, 90)], seat) == 1
}

test "he reaches for the first of two equal cravings, and for nothing that he doesn't crave" {
  expect reach_for([stared_at(5, 41), stared_at(30, 50), stared_at(20, 50)], seat) == 1
  expect reach_for([stared_at(5, 41)], seat) is none
  expect reach_for([], seat) is none
}

test "he doesn't want a second one" {
  var cookie = stared_at(5, 50)
  expect cookie.grasp() == :got(:cookie)
  expect not after(cookie, 500, true).is_craved()
}

const old_spot = Point { x: 50, y: 0 }
const new_spot = Point { x: 500, y: 0 }

fn woken() -> Temptation {
  Memory { treat: :donut, at: old_spot, ticks_seen: 42 }.on_waking(new_spot)
}

test "he wakes with a new craving's strength, and goes by the old place until one glimpse" {
  expect woken().strength() == stared_at(10, 42).strength()
  unseen = after(woken(), 5000, false)
  expect unseen.remembered_at == old_spot and reach_for([unseen], seat) == 0
  expect reach_for([unseen], new_spot) is none

  glimpsed = after(after(unseen, 1, true), 100, false)
  expect glimpsed.remembered_at == new_spot and reach_for([glimpsed], seat) is none
  expect reach_for([glimpsed], new_spot) == 0
}

test "after he has come up empty, a craving takes a fresh 42 ticks of looking" {
  var donut = woken()
  expect donut.grasp() == :missed(:donut)
  expect not after(donut, 41, true).is_craved() and after(donut, 42, true).strength() == 400
}
