import ./floor_plan
import ./geometry { Point }

const parked = Cart { position: Vector {}, heading: 0.0 }
const southward = Steering { push: Vector { y: 1.0 } }

fn after(cart: Cart, ticks: Int, steering: Steering = Steering {}, is_wet: Bool = false) -> Cart {
  var later = cart
  for _ in 0..ticks { _ = later.roll(steering, is_wet, []) }
  later
}

test "it slides sideways without turning, and turns without moving" {
  slid = after(parked, 60, steering: southward)
  expect slid.position.y > 100.0 and slid.position.x == 0.0 and slid.heading == 0.0
  turned = after(parked, 60, steering: Steering { twist: 1.0 })
  expect turned.heading > 3.0 and turned.position == parked.position
}

test "it drifts on when it's let go, and much further on a wet floor" {
  moving = Cart { ..parked, velocity: Vector { x: 200.0 } }
  expect 90.0 < after(moving, 300).position.x < 110.0
  expect after(moving, 300, is_wet: true).position.x > 400.0
}

test "pushing diagonally is no faster" {
  diagonal = after(parked, 60, steering: Steering { push: Vector { x: 1.0, y: 1.0 } })
  expect diagonal.velocity.length().is_near(after(parked, 60, steering: southward).velocity.y, 0.01)
}

test "the toddler looks out of the back" {
  expect parked.gaze().sees(Point { x: -100, y: 0 }, [])
  expect not parked.gaze().sees(Point { x: 100, y: 0 }, [])
}

test "he faces straight back whichever way the cart points, and however it's moving" (
  degrees: i16,
  speed: i8,
) {
  heading = F64(degrees).to_radians()
  seat = Vector { x: 700.0, y: 400.0 }
  gaze =
    Cart { position: seat, heading, velocity: Vector { x: F64(speed) }, spin: F64(speed) }.gaze()
  for turn in [0.0, 90.0, 134.0, 136.0, 180.0, 224.0, 226.0, 270.0] {
    target = (seat + Vector.toward(heading + turn.to_radians()) * 300.0).rounded()
    expect gaze.sees(target, []) == (135.0 < turn < 225.0)
  }
}

test "it bounces off a shelf, and says how hard it hit" {
  var cart = Cart { ..parked, velocity: Vector { x: 200.0 } }
  bump = cart.roll(Steering {}, false, [Area { left: 47, top: -50, right: 90, bottom: 50 }])
  expect 190.0 < bump < 200.0 and cart.velocity.x < 0.0
}

test "no steering gets it into a fixture or out of the store" (moves: List<(i8, i8, i8)>) {
  var cart = Cart { position: Vector.at(floor_plan.entrance), heading: 0.0 }
  for (x, y, twist) in moves {
    steering = Steering { push: Vector { x: F64(x), y: F64(y) }, twist: F64(twist) }
    for _ in 0..60 {
      _ = cart.roll(steering, false, floor_plan.obstacles)
      expect floor_plan.obstacles.all(
        it => (cart.position - cart.position.nearest_in(it)).length() > 20.0
      )
    }
  }
}
