// The store and everything in it.
import math { pi }
import ../frames
import ../outing
import ../rules/cart { Cart }
import ../rules/floor_plan { Distraction }
import ../rules/sight { sight_range }
import ../rules/ticks { ticks_per_second }
import ../rules/vector { Vector }
import ./beam
import ./displays { Ghosts, GroceryDisplay, OpenCheckout, PickingZones, TreatDisplay }
import ./exhibits { Exhibit }
import ./family { Family, Speech }
import ./fixtures { Store }
import ./shapes { coordinates }

pub view Scene() {
  <div
    class="world"
    style.--across={frames.drawn_cart.position.x / F64(floor_plan.width)}
    style.--down={frames.drawn_cart.position.y / F64(floor_plan.height)}
  >
    <Store/>
    <svg viewBox="0 0 {floor_plan.width} {floor_plan.height}" role="img" aria-label="The store">
      <PickingZones groceries={outing.still_needed}/>
      if outing.still_needed.is_empty() { <OpenCheckout ticks={outing.trip.ticks_spent_on(:pay)}/> }
      <Beam cart={frames.drawn_cart}/>
      <Memories seat={frames.drawn_cart.position}/>
      <Displays/>
      <Family
        cart={frames.drawn_cart}
        basket={outing.trip.basket}
        reaching_to={outing.trip.reaching_for()?.remembered_at}
      />
      if outing.is_waiting {
        <Speech words="Steer to start" seat={frames.drawn_cart.position}/>
      } else if outing.face.words() is some(words) {
        <Speech words={words} seat={frames.drawn_cart.position}/>
      }
    </svg>
  </div>
}

view Beam(cart: Cart) {
  eye = cart.position
  outline = beam.outline(eye, cart.heading + pi, floor_plan.shelves)

  <radialGradient id="beam" gradientUnits="userSpaceOnUse" cx={eye.x} cy={eye.y} r={sight_range}>
    <stop offset="0" stop-color="#ffd000" stop-opacity="0.8"/>
    <stop offset="1" stop-color="#ffe14d" stop-opacity="0.3"/>
  </radialGradient>
  <polygon class="beam" fill="url(#beam)" points={outline.map(coordinates).join(" ")}/>
}

// A thread runs to each place that he remembers.
view Memories(seat: Vector) {
  for craving in outing.trip.toddler.cravings() key craving.treat {
    <polyline
      class="memory"
      points="{craving.remembered_at.x},{craving.remembered_at.y} {coordinates(seat)}"
      stroke-width={3 + craving.strength() / 200}
    />
  }
}

view Displays() {
  for distraction in Distraction.all {
    <Exhibit
      distraction={distraction}
      novelty={outing.trip.toddler.novelty_left(distraction)}
      seconds={F64(outing.trip.ticks) / F64(ticks_per_second)}
    />
  }
  for temptation in outing.trip.toddler.temptations key temptation.treat {
    <TreatDisplay temptation={temptation}/>
  }
  <Ghosts temptations={outing.trip.toddler.temptations}/>
  for grocery in outing.still_needed {
    <GroceryDisplay grocery={grocery} ticks={outing.trip.ticks_spent_on(:pick(grocery))}/>
  }
}
