// A line between whole points can only enter an area at one of these steps, so this misses nothing.
fn walks_into(area: Area, from: Point, to: Point) -> Bool {
  steps = max((to.x - from.x).abs(), 1) * max((to.y - from.y).abs(), 1)
  (steps + 1).any_below(step => {
    x = from.x * (steps - step) + to.x * step
    y = from.y * (steps - step) + to.y * step
    area.left * steps <= x <= area.right * steps and area.top * steps <= y <= area.bottom * steps
  })
}

test "an area is between two points just when a walk from one to the other enters it" {
  area = Area { left: 3, top: 2, right: 4, bottom: 5 }
  points = List.filled_by(64, i => Point { x: i % 8, y: i / 8 })
  for from in points {
    for to in points {
      expect area.is_between(from, to) == walks_into(area, from, to)
    }
  }
}

test "a distance is measured in a straight line, and includes its end" {
  here = Point { x: 1, y: 2 }
  expect here.is_within(5, Point { x: 4, y: 6 })
  expect not here.is_within(5, Point { x: 5, y: 6 })
}
