// Places on the floor, in whole units, so that the rules about them are exact. As on the screen, x
// grows to the right and y grows downward.

// This is far beyond the store's walls, and small enough that no product here can overflow.
pub const farthest = 100_000

pub type Coordinate = Int where -farthest <= it <= farthest

pub data Point { x: Coordinate, y: Coordinate }

// An area includes its edges.
pub data Area { left: Coordinate, top: Coordinate, right: Coordinate, bottom: Coordinate }
  where left <= right and top <= bottom

pub fn Point.is_within(self, distance: Int, other: Point) -> Bool {
  (dx, dy) = (other.x - @x, other.y - @y)
  dx * dx + dy * dy <= distance * distance
}

pub fn Area.width(self) -> Int { @right - @left }
pub fn Area.height(self) -> Int { @bottom - @top }

pub fn Area.has(self, point: Point) -> Bool {
  @left <= point.x <= @right and @top <= point.y <= @bottom
}

// Whether the straight line between two points touches this area. It misses only if both of its
// ends are beyond one edge, or if all four corners are on one side of it.
pub fn Area.is_between(self, from: Point, to: Point) -> Bool {
  if max(from.x, to.x) < @left or min(from.x, to.x) > @right { return false }
  if max(from.y, to.y) < @top or min(from.y, to.y) > @bottom { return false }

  (a, b) = (side(from, to, @left, @top), side(from, to, @right, @top))
  (c, d) = (side(from, to, @left, @bottom), side(from, to, @right, @bottom))
  min(min(a, b), min(c, d)) <= 0 <= max(max(a, b), max(c, d))
}

// This is positive on one side of the line, negative on the other, and zero on the line itself.
fn side(from: Point, to: Point, x: Int, y: Int) -> Int {
  (to.x - from.x) * (y - from.y) - (to.y - from.y) * (x - from.x)
}

// Whether someone who walks the line in `steps` equal steps is in the area after `step` of them.
pub spec fn steps_into(area: Area, from: Point, to: Point, step: Int, steps: Int) -> Bool {
  0 <= step <= steps
    and steps > 0
    and (area.left - from.x) * steps <= (to.x - from.x) * step <= (area.right - from.x) * steps
    and (area.top - from.y) * steps <= (to.y - from.y) * step <= (area.bottom - from.y) * steps
}

// If any point of a line is in an area, however small the corner that it clips, that's noticed.
pub proof fn no_line_slips_through(area: Area, from: Point, to: Point, step: Int, steps: Int) {
  require steps_into(area, from, to, step, steps)
  claim area.is_between(from, to)
}
