// The outline of the floor that the toddler can see. This is only for drawing, and its test holds
// it to the rule in rules/sight.stet.
import math { pi, tau }
import ../rules/geometry { Area }
import ../rules/sight { sight_range }
import ../rules/vector { Vector }

const half_angle = pi / 4.0
const arc_pieces = 24
const range = F64(sight_range)

// A ray goes this far to each side of every corner, so that shadows have sharp edges.
const graze = 0.0001

pub fn outline(eye: Vector, facing: F64, shelves: [Area]) -> List<Vector> {
  nearby = shelves.filter(shelf => (eye.nearest_in(shelf) - eye).length() < range)
  var points: List<Vector> = [eye]
  for offset in ray_offsets(eye, facing, nearby) {
    direction = Vector.toward(facing + offset)
    length = nearby.filter_map(shelf => distance_to(shelf, eye, direction)).min() else range
    points.push(eye + direction * min(length, range))
  }

  points
}

fn ray_offsets(eye: Vector, facing: F64, shelves: [Area]) -> List<F64> {
  var offsets =
    List.filled_by(arc_pieces + 1, i => half_angle * (F64(2 * i) / F64(arc_pieces) - 1.0))
  for shelf in shelves {
    for corner in corners_in_range(shelf, eye) {
      offset = ((corner - eye).angle() - facing + pi).floor_mod(tau) - pi
      if offset.abs() < half_angle { offsets.extend([offset - graze, offset + graze]) }
    }
  }

  offsets.sort_with((a, b) => a < b)
  offsets
}

// Each edge's two ends, once it has been cut short where it goes out of range.
fn corners_in_range(shelf: Area, eye: Vector) -> List<Vector> {
  var corners = List<Vector>()
  for sign in [-1.0, 1.0] {
    for x in [F64(shelf.left), F64(shelf.right)] {
      corners.push(Vector { x, y: eye.y + sign * half_chord(x - eye.x) }.nearest_in(shelf))
    }

    for y in [F64(shelf.top), F64(shelf.bottom)] {
      corners.push(Vector { x: eye.x + sign * half_chord(y - eye.y), y }.nearest_in(shelf))
    }
  }

  corners
}

fn half_chord(distance: F64) -> F64 { max(range * range - distance * distance, 0.0).sqrt() }

fn distance_to(shelf: Area, eye: Vector, direction: Vector) -> F64? {
  (left, right) =
    ((F64(shelf.left) - eye.x) / direction.x, (F64(shelf.right) - eye.x) / direction.x)
  (top, bottom) =
    ((F64(shelf.top) - eye.y) / direction.y, (F64(shelf.bottom) - eye.y) / direction.y)
  enters = max(min(left, right), min(top, bottom))
  leaves = min(max(left, right), max(top, bottom))
  if 0.0 <= enters <= leaves { enters } else { none }
}
