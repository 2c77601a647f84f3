// The loop that turns the screen's frames into the trip's ticks, and where the cart is drawn
// between two ticks.
import ./controls
import ./outing
import ./rules/cart { Cart, Steering }
import ./rules/cues { cues_between }
import ./rules/ticks { ticks_per_second }
import ./sound

const tick_ms = 1000.0 / F64(ticks_per_second)

// After a longer stall than this, the game slows down rather than skipping ahead.
const longest_frame_ms = 100.0

// Frames fall between ticks, so the cart is drawn part of the way from where it last was.
var previous_cart = outing.trip.cart
var spare_ms = 0.0
pub live drawn_cart = blend(@previous_cart, outing.trip.cart, @spare_ms / tick_ms)

fn blend(from: Cart, to: Cart, share: F64) -> Cart {
  Cart {
    ..to,
    position: from.position + (to.position - from.position) * share,
    heading: from.heading + (to.heading - from.heading) * share,
  }
}

// A new trip mustn't be blended with the last one, or be given its spare time.
pub fn start_afresh() {
  @previous_cart = outing.trip.cart
  @spare_ms = 0.0
}

pub fn run_until_trip_is_over() {
  var last_frame = await Window.next_frame()
  while not outing.trip.is_over() {
    now = await Window.next_frame()
    advance(min(now - last_frame, longest_frame_ms))
    last_frame = now
  }
}

fn advance(ms: F64) {
  if outing.is_waiting and controls.steering == Steering {} { return }
  before = copy outing.trip
  @spare_ms += ms
  while @spare_ms >= tick_ms {
    @spare_ms -= tick_ms
    @previous_cart = outing.trip.cart
    outing.tick(controls.steering)
  }

  for cue in cues_between(before, outing.trip) { sound.play(cue) }
}
