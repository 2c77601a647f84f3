// What the toddler can see from his seat.
import ./geometry { Area, Point, no_line_slips_through, steps_into }

pub const sight_range = 340

// `ahead` is any point that he's looking straight at.
pub data Gaze { eye: Point, ahead: Point }

// His field of view is a quarter circle: whatever is at least as far ahead as it is to one side.
fn Gaze.faces(self, target: Point) -> Bool {
  (ahead_x, ahead_y) = (@ahead.x - @eye.x, @ahead.y - @eye.y)
  (x, y) = (target.x - @eye.x, target.y - @eye.y)
  ahead_x * x + ahead_y * y >= (ahead_x * y - ahead_y * x).abs()
}

pub fn Gaze.sees(self, target: Point, shelves: [Area]) -> Bool {
  // He has no eyes in the back of his head.
  claim if result {
    (@ahead.x - @eye.x) * (target.x - @eye.x) + (@ahead.y - @eye.y) * (target.y - @eye.y) >= 0
  }

  @eye.is_within(sight_range, target)
    and @faces(target)
    and not shelves.any(shelf => shelf.is_between(@eye, target))
}

// He never sees a thing if any point on the way to it is inside a shelf.
pub proof fn shelves_block_his_view(
  gaze: Gaze,
  target: Point,
  shelves: [Area],
  shelf: Area,
  step: Int,
  steps: Int,
) {
  require shelves.has(shelf) and steps_into(shelf, gaze.eye, target, step, steps)
  claim not gaze.sees(target, shelves)

  no_line_slips_through(shelf, gaze.eye, target, step, steps)
}
