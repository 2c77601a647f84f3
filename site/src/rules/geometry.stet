// Places on the floor, in whole units, so that the rules about them are exact. As on the screen, x
// grows to the right and y grows downward.

// This is far beyond the store's walls, and small enough that no product here can overflow.
pub const farthest = 100_000

pub type Coordinate = Int where -farthest <= it <= farthest

pub data Point { x: Coordinate, y: Coordinate }

// An area includes its edges.
pub data Area { left: Coordinate, top: Coordinate, right: Coordinate, bottom: Coordinate }
  where left <= right and top <= bottom

pub fn Point.is_within(self, distance: Int, other: Point) -> Bool {
  (dx, dy) = (other.x - @x, other.y - @y)
  dx * dx + dy * dy <= distance * distance
}

pub fn Area.width(self) -> Int { @right - @left }
pub fn Area.height(self) -> Int { @bottom - @top }

pub fn Area.has(self, point: Point) -> Bool {
  @left <= point.x <= @right and @top <= point.y <= @bottom
}

// Whether the straight line between two points touches this area. It misses only if both of its
// ends are beyond one edge, or if all four corners are on one side of it.
pub fn Area.is_between(self, from: Point, to: Point) -> Bool {
  if max(from.x, to.x) < @left or min(from.x, to.x) > @right { return false }
  if max(from.y, to.y) < @top or min(from.y, to.y) > @bottom { return false }

  (a, b) = (side(from, to, @left, @top), side(from, to, @right, @top))
  (c, d) = (side(from, to, @left, @bottom), side(from, to, @right, @bottom))
  min(min(a, b), min(c, d)) <= 0 <= max(max(a, b), max(c, d))
}

// This is positive on one side of the line, negative on the other, and zero on the line itself.
fn side(from: Point, to: Point, x: Int, y: Int) -> Int {
  (to.x - from.x) * (y - from.y) - (to.y - from.y) * (x - from.x)
}

// Whether someone who walks the line in `steps` equal steps is in the area after `step` of them.
pub spec fn steps_into(area: Area, from: Point, to: Point, step: Int, steps: Int) -> Bool {
  0 <= step <= steps
    and steps > 0
    and (area.left - from.x) * steps <= (to.x - from.x) * step <= (area.right - from.x) * steps
    and (area.top - from.y) * steps <= (to.y - from.y) * step <= (area.bottom - from.y) * steps
}

// If any point of a line is in an area, however small the corner that it clips, that's noticed.
pub proof fn no_line_slips_through(area: Area, from: Point, to: Point, step: Int, steps: Int) {
  require steps_into(area, from, to, step, steps)
  claim area.is_between(from, to)
}

// A line that enters an area starts inside it, or comes in where it's level with one of its edges.
pub spec fn enters(area: Area, from: Point, to: Point) -> Bool {
  (across, down) = ((to.x - from.x).abs(), (to.y - from.y).abs())
  steps_into(area, from, to, 0, 1)
    or steps_into(area, from, to, (area.left - from.x).abs(), across)
    or steps_into(area, from, to, (area.right - from.x).abs(), across)
    or steps_into(area, from, to, (area.top - from.y).abs(), down)
    or steps_into(area, from, to, (area.bottom - from.y).abs(), down)
}

// An area is never said to be in the way of a line that misses it.
pub proof fn no_line_is_stopped_by_air(area: Area, from: Point, to: Point) {
  claim if area.is_between(from, to) { enters(area, from, to) }

  if not area.is_between(from, to) { return }
  (across, down) = ((to.x - from.x).abs(), (to.y - from.y).abs())
  gap_across = max(max(area.left - from.x, from.x - area.right), 0)
  gap_down = max(max(area.top - from.y, from.y - area.bottom), 0)

  // The line is inside once it has closed both gaps, so what matters is which it closes last.
  if gap_across == 0 and gap_down == 0 {
    prove steps_into(area, from, to, 0, 1)
  } else if gap_across > 0 and gap_across * down >= gap_down * across {
    prove steps_into(area, from, to, gap_across, across)
  } else {
    prove 0 < gap_down <= down and gap_across * down <= gap_down * across
    prove steps_into(area, from, to, gap_down, down) by { cases from.y < area.top }
  }
}
