// The store and everything in it.
import math { pi }
import ../game
import ../rules/cart { Cart }
import ../rules/floor_plan
import ../rules/sight { sight_range }
import ./beam
import ./family { Family }
import ./fixtures { Store }
import ./shapes { coordinates }

pub view Scene() {
  <div class="world">
    <Store/>
    <svg viewBox="0 0 {floor_plan.width} {floor_plan.height}" role="img" aria-label="The store">
      <Beam cart={game.drawn_cart}/>
      <Family cart={game.drawn_cart} basket={game.trip.basket}/>
    </svg>
  </div>
}

view Beam(cart: Cart) {
  eye = cart.position
  outline = beam.outline(eye, cart.heading + pi, floor_plan.shelves)

  <radialGradient id="beam" gradientUnits="userSpaceOnUse" cx={eye.x} cy={eye.y} r={sight_range}>
    <stop offset="0" stop-color="#ffd000" stop-opacity="0.8"/>
    <stop offset="1" stop-color="#ffe14d" stop-opacity="0.3"/>
  </radialGradient>
  <polygon class="beam" fill="url(#beam)" points={outline.map(coordinates).join(" ")}/>
}
