import ../rules/cart { Cart }
import ../rules/floor_plan { shelves }

fn is_inside(point: Vector, polygon: [Vector]) -> Bool {
  var crossings = 0
  for i, a in polygon {
    b = polygon[(i + 1) % polygon.size]
    if (a.y > point.y) == (b.y > point.y) { continue }
    if point.x < a.x + (b.x - a.x) * (point.y - a.y) / (b.y - a.y) { crossings += 1 }
  }

  crossings % 2 == 1
}

type Across = Int where 0 <= it <= floor_plan.width
type Down = Int where 0 <= it <= floor_plan.height

test "the beam lights what he sees and nothing else, to within two units" (
  x: Across,
  y: Down,
  turn: u8,
) {
  cart = Cart { position: Vector { x: F64(x), y: F64(y) }, heading: F64(turn) * tau / 256.0 }
  gaze = cart.gaze()
  if shelves.any(shelf => shelf.has(gaze.eye)) { return }

  beam = outline(cart.position, cart.heading + pi, shelves)
  for i in 0..400 {
    point = cart.position + Vector { x: F64(i % 20 * 37 - 350), y: F64(i / 20 * 37 - 350) }
    is_lit = is_inside(point, beam)
    expect 25.any_below(n => {
      nearby = point + Vector { x: F64(n % 5 - 2), y: F64(n / 5 - 2) }
      gaze.sees(nearby.rounded(), shelves) == is_lit
    })
  }
}
