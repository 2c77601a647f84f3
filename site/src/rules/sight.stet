// What the toddler can see from his seat.
import ./geometry {
  Area, Point, enters, no_line_is_stopped_by_air, no_line_slips_through, steps_into,
}

pub const sight_range = 340

// `ahead` is any point that he's looking straight at.
pub data Gaze { eye: Point, ahead: Point }

// His field of view is a quarter circle: whatever is at least as far ahead as it is to one side.
fn Gaze.faces(self, target: Point) -> Bool {
  (ahead_x, ahead_y) = (@ahead.x - @eye.x, @ahead.y - @eye.y)
  (x, y) = (target.x - @eye.x, target.y - @eye.y)
  ahead_x * x + ahead_y * y >= (ahead_x * y - ahead_y * x).abs()
}

pub fn Gaze.sees(self, target: Point, shelves: [Area]) -> Bool {
  // He has no eyes in the back of his head.
  claim if result {
    (@ahead.x - @eye.x) * (target.x - @eye.x) + (@ahead.y - @eye.y) * (target.y - @eye.y) >= 0
  }

  @eye.is_within(sight_range, target)
    and @faces(target)
    and not shelves.any(shelf => shelf.is_between(@eye, target))
}

// He never sees a thing if any point on the way to it is inside a shelf.
pub proof fn shelves_block_his_view(
  gaze: Gaze,
  target: Point,
  shelves: [Area],
  shelf: Area,
  step: Int,
  steps: Int,
) {
  require shelves.has(shelf) and steps_into(shelf, gaze.eye, target, step, steps)
  claim not gaze.sees(target, shelves)

  no_line_slips_through(shelf, gaze.eye, target, step, steps)
}

// Whether two directions are at most 45 degrees apart. The square of that angle's cosine is a half.
spec fn is_within_45_degrees(a: Int, b: Int, x: Int, y: Int) -> Bool {
  along = a * x + b * y
  along >= 0 and 2 * along * along >= (a * a + b * b) * (x * x + y * y)
}

proof fn further_ahead_than_aside(a: Int, b: Int, x: Int, y: Int) {
  claim is_within_45_degrees(a, b, x, y) == (a * x + b * y >= (a * y - b * x).abs())

  (along, aside) = (a * x + b * y, (a * y - b * x).abs())
  prove (a * a + b * b) * (x * x + y * y) == along * along + aside * aside
  product_grows(aside, aside, along, along)
}

pub spec fn Gaze.has_in_field(self, target: Point) -> Bool {
  (x, y) = (target.x - @eye.x, target.y - @eye.y)
  x * x + y * y <= 340 * 340 and is_within_45_degrees(@ahead.x - @eye.x, @ahead.y - @eye.y, x, y)
}

// He sees nothing outside his field of view, and everything in it that has a clear way to it.
pub proof fn he_sees_what_is_in_plain_view(gaze: Gaze, target: Point, shelves: [Area]) {
  spec is_clear = every shelf in shelves { not enters(shelf, gaze.eye, target) }
  claim if gaze.sees(target, shelves) { gaze.has_in_field(target) }
  claim if gaze.has_in_field(target) and is_clear { gaze.sees(target, shelves) }

  (eye, ahead) = (gaze.eye, gaze.ahead)
  further_ahead_than_aside(ahead.x - eye.x, ahead.y - eye.y, target.x - eye.x, target.y - eye.y)
  prove every shelf in shelves {
    if shelf.is_between(eye, target) { enters(shelf, eye, target) }
  } by {
    no_line_is_stopped_by_air(shelf, eye, target)
  }
}
