// A cart whose wheels all swivel, so the way that it moves has nothing to do with the way it faces.
import ./geometry { Area }
import ./sight { Gaze }
import ./ticks { ticks_per_second }
import ./vector { Vector }

const tick_seconds = 1.0 / F64(ticks_per_second)

const push_strength = 500.0
const drag = 1.9
const twist_strength = 26.0
const spin_drag = 6.5
const wet_grip = 0.2

// The parent, the seat and the basket bump into things as three discs in a row.
pub const disc_radius = 23.0
const disc_offsets = [-23.0, 0.0, 23.0]
const inertia = 1800.0
const bounciness = 0.35

// `push` is in the floor's directions, and a positive `twist` is clockwise. Each is at most 1.
pub data Steering { push: Vector = Vector {}, twist: F64 = 0.0 }

// `position` is the toddler's seat, and `heading` is the way that the cart's nose points.
pub data Cart { position: Vector, heading: F64, velocity: Vector = Vector {}, spin: F64 = 0.0 }

// He faces backward.
pub fn Cart.gaze(self) -> Gaze {
  Gaze { eye: @position.rounded(), ahead: (@position - Vector.toward(@heading) * 1000.0).rounded() }
}

// Moves on by one tick, and returns the speed of the hardest bump, or 0 if there was none.
pub fn Cart.roll(edit self, steering: Steering, is_wet: Bool, obstacles: [Area]) -> F64 {
  grip = (if is_wet { wet_grip } else { 1.0 }) * tick_seconds
  @velocity += (steering.push.at_most(1.0) * push_strength - @velocity * drag) * grip
  @spin += (steering.twist.clamp(-1.0, 1.0) * twist_strength - @spin * spin_drag) * grip
  @position += @velocity * tick_seconds
  @heading += @spin * tick_seconds

  var hardest = 0.0
  for obstacle in obstacles {
    for offset in disc_offsets { hardest = max(hardest, @bounce(offset, obstacle)) }
  }

  hardest
}

fn Cart.bounce(edit self, offset: F64, obstacle: Area) -> F64 {
  lever = Vector.toward(@heading) * offset
  center = @position + lever
  gap = center - center.nearest_in(obstacle)
  if not (0.0 < gap.length() < disc_radius) { return 0.0 }

  outward = gap / gap.length()
  @position += outward * (disc_radius - gap.length())

  // A bump at either end also turns the cart.
  leverage = lever.cross(outward)
  speed = max(-(@velocity.dot(outward) + @spin * leverage), 0.0)
  impulse = (1.0 + bounciness) * speed / (1.0 + leverage * leverage / inertia)
  @velocity += outward * impulse
  @spin += leverage * impulse / inertia
  speed
}
