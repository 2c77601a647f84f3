// A plan of the whole store, for screens that can show only part of it. It stays outside the
// store's window, where it can hide nothing.
import ../outing
import ../rules/floor_plan { checkout, fixtures, grocery_place }
import ./shapes { Rectangle }

pub view Minimap() {
  <svg
    class="minimap"
    viewBox="0 0 {floor_plan.width} {floor_plan.height}"
    role="img"
    aria-label="Map"
  >
    for i, fixture in fixtures key i { <Rectangle area={fixture.area} fill="#b3a5bb"/> }
    for temptation in outing.trip.toddler.temptations key temptation.treat {
      <polygon
        class="map-treat"
        points="0,-44 44,0 0,44 -44,0"
        transform="translate({temptation.at.x} {temptation.at.y})"
      />
    }
    if outing.still_needed.is_empty() { <Rectangle class="goal" area={checkout}/> }
    for grocery in outing.still_needed {
      <circle class="goal" cx={grocery_place(grocery).x} cy={grocery_place(grocery).y} r="42"/>
    }
    <circle class="you" cx={outing.trip.seat().x} cy={outing.trip.seat().y} r="50"/>
  </svg>
}
