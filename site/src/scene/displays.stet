// The places to go to, and the treats to keep him from.
import ../rules/craving { Temptation, full_interest }
import ../rules/floor_plan { checkout, grocery_place }
import ../rules/geometry { Area }
import ../rules/goods { Grocery }
import ../rules/trip { picking_range, ticks_needed }
import ./goods_art { ItemArt }
import ./shapes { Gauge, Rectangle, starburst }

pub const burst = starburst(12, 25.0, 32.0)

// This is the whole store, with a hole for each fixture.
const open_floor = "M0 0V{floor_plan.height}H{floor_plan.width}V0Z"
  + floor_plan.fixtures.map(it => hole(it.area)).join("")

fn hole(area: Area) -> Text {
  "M{area.left} {area.top}H{area.right}V{area.bottom}H{area.left}Z"
}

pub view PickingZones(groceries: [Grocery]) {
  <clipPath id="open-floor"><path d={open_floor}/></clipPath>
  <g clip-path="url(#open-floor)">
    for grocery in groceries {
      place = grocery_place(grocery)
      <circle class="zone" cx={place.x} cy={place.y} r={picking_range}/>
    }
  </g>
}

pub view GroceryDisplay(grocery: Grocery, ticks: Int) {
  place = grocery_place(grocery)

  <g class="grocery" data-name={grocery.label} transform="translate({place.x} {place.y})">
    <circle class="plate" r="26"/>
    <Gauge radius={33} part={ticks} whole={ticks_needed(:pick(grocery))}/>
    <g transform="scale(1.15)"><ItemArt item={:grocery(grocery)}/></g>
  </g>
}

pub view TreatDisplay(temptation: Temptation) {
  <g
    class="treat"
    class.craved={temptation.is_craved()}
    data-name={temptation.treat.label}
    transform="translate({temptation.at.x} {temptation.at.y})"
  >
    <g class="badge-art">
      <polygon points={burst}/>
      <g transform="scale(1.15)"><ItemArt item={:treat(temptation.treat)}/></g>
    </g>
    if temptation.feeling is :curious(interest) {
      <Gauge radius={37} part={interest} whole={full_interest}/>
    }
  </g>
}

// A ghost stands wherever he remembers a treat that has moved. If another treat or an earlier ghost
// has that spot, it's drawn smaller and to one side, so that both can be seen.
pub view Ghosts(temptations: [Temptation]) {
  for i, temptation in temptations key temptation.treat {
    if not temptation.is_misremembered() { continue }
    spot = temptation.remembered_at
    crowd = temptations.count(it => it.at == spot)
      + temptations[..i].count(it => it.is_misremembered() and it.remembered_at == spot)

    <g
      class="ghost-treat"
      data-name={temptation.treat.label}
      transform="translate({spot.x} {spot.y})"
    >
      <g
        transform={
          if crowd == 0 { "scale(1)" } else { "translate({90 - 60 * crowd} -30) scale(0.7)" }
        }
      >
        <polygon points={burst}/>
        <g transform="scale(1.15)"><ItemArt item={:treat(temptation.treat)}/></g>
      </g>
    </g>
  }
}

pub view OpenCheckout(ticks: Int) {
  (x, y) = (checkout.left + checkout.width() / 2, checkout.top + checkout.height() / 2)

  <g class="open-checkout">
    <Rectangle area={checkout} rx="14"/>
    <rect
      class="paid"
      x={checkout.left}
      y={checkout.top}
      width={checkout.width() * ticks / ticks_needed(:pay)}
      height={checkout.height()}
      rx="14"
    />
    <text class="floor-sign" transform="translate({x} {y})" y="6">"Pay here"</text>
  </g>
}
