// The trip that's being played, and the loop that moves it on.
import ./controls
import ./rules/cart { Cart }
import ./rules/expression { expression_on }
import ./rules/ticks { ticks_per_second }
import ./rules/trip { Trip }

const tick_ms = 1000.0 / F64(ticks_per_second)

// After a longer stall than this, the game slows down rather than skipping ahead.
const longest_frame_ms = 100.0

pub var trip = Trip(0, :rested)
pub live still_needed = @trip.still_needed()
pub live face = expression_on(@trip)
pub live fuss = @trip.temper.percent()

// Frames fall between ticks, so the cart is drawn part of the way from where it last was.
var previous_cart = @trip.cart
var spare_ms = 0.0
pub live drawn_cart = blend(@previous_cart, @trip.cart, @spare_ms / tick_ms)

fn blend(from: Cart, to: Cart, share: F64) -> Cart {
  Cart {
    ..to,
    position: from.position + (to.position - from.position) * share,
    heading: from.heading + (to.heading - from.heading) * share,
  }
}

task play {
  var last_frame = await Window.next_frame()
  while not @trip.is_over() {
    now = await Window.next_frame()
    advance(min(now - last_frame, longest_frame_ms))
    last_frame = now
  }
}

fn advance(ms: F64) {
  @spare_ms += ms
  while @spare_ms >= tick_ms {
    @spare_ms -= tick_ms
    @previous_cart = @trip.cart
    @trip.tick(controls.steering)
  }
}

// A key that's let go in another window is never reported.
task notice_leaving {
  loop {
    await Window.wait_for(["blur"])
    controls.release_all()
  }
}
