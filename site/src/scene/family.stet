// The parent, the toddler and the cart, from above. The cart's nose points along the x axis.
import ../rules/cart { Cart }
import ../rules/floor_plan
import ../rules/geometry { Point }
import ../rules/goods { Item }
import ../rules/vector { Vector }
import ./goods_art { ItemArt }
import ./shapes { coordinates }

pub view Family(cart: Cart, basket: [Item], reaching_to: Point?) {
  degrees = cart.heading.to_degrees()

  <g
    class="family"
    transform="translate({coordinates(cart.position)}) rotate({degrees.to_fixed(1)})"
  >
    <Wheels degrees={(cart.velocity.angle().to_degrees() - degrees).round()}/>
    <FamilyArt>
      <Basket items={basket}/>
      if reaching_to is some(target) {
        <Arm offset={Vector.at(target) - cart.position} heading={cart.heading}/>
      }
    </FamilyArt>
  </g>
}

// `children` is drawn over the cart and under the toddler.
pub view FamilyArt(children: view()) {
  <g class="inked">
    <rect class="shadows" x="-46" y="-23" width="94" height="46" rx="20" stroke="none"/>
    <path fill="#eef3f7" d="M-13-20L41-16Q45-16 45-12V12Q45 16 41 16L-13 20Z"/>
    <path class="wires" d="M18-17V17M27-16V16M36-15V15M10-9H44M10 0H44M10 9H44"/>
    <rect fill="#e8433f" x="-20" y="-21" width="6" height="42" rx="3"/>
    <Parent/>
    children()
    <Child/>
  </g>
}

// Each wheel swivels to follow the way that the cart is really going.
view Wheels(degrees: F64) {
  for i, (x, y) in [(-7, -22), (-7, 22), (39, -19), (39, 19)] key i {
    <path class="wheel" d="M-4 0H4" transform="translate({x} {y}) rotate({degrees})"/>
  }
}

view Basket(items: [Item]) {
  <g class="basket">
    for i, item in items key i {
      <g transform="translate({36 - i * 7 % 18} {i * 13 % 21 - 10}) rotate({i * 70}) scale(0.5)">
        <ItemArt item={item}/>
      </g>
    }
  </g>
}

view Parent() {
  <path fill="#3f7fd1" d="M-20-18L-36-21Q-45-20-45 0T-36 21L-20 18V11L-31 11V-11L-20-11Z"/>
  <circle class="skin" cx="-18" cy="-14" r="4"/>
  <circle class="skin" cx="-18" cy="14" r="4"/>
  <circle fill="#5a3a2c" cx="-36" r="10"/>
  <circle fill="#5a3a2c" cx="-43" r="4.5"/>
}

view Child() {
  <ellipse fill="#ffd23f" cx="2" rx="9" ry="17"/>
  <circle class="skin head" r="12"/>
  <path fill="#b5622d" d="M1-12A12 12 0 0 1 1 12Q6 5 0 0Q6-5 1-12Z"/>
  <path stroke-width="3.5" d="M-6-4.5h0M-6 4.5h0"/>
}

view Arm(offset: Vector, heading: F64) {
  length = max(offset.length() - 12.0, 0.0).round()

  <g class="arm" transform="rotate({(offset.angle() - heading).to_degrees().to_fixed(1)})">
    <path class="skin" d="M0-4H{length}V4H0Z"/>
    <path fill="#ffd23f" d="M0-5H24V5H0Z"/>
    <path class="skin" d="M{length}-4l3-6l3 1l-1 4l7-1l1 3l-4 2l5 1v3h-6l3 3l-2 2l-9-4"/>
  </g>
}

pub view Speech(words: Str, seat: Vector) {
  half_width = F64(words.char_count() * 7 + 16)
  x = seat.x.clamp(half_width, F64(floor_plan.width) - half_width)

  <g class="speech inked" transform="translate({coordinates(Vector { x, y: seat.y - 68.0 })})">
    <rect x={-half_width} y="-17" width={2.0 * half_width} height="34" rx="17"/>
    <path d="M-7 16L0 27L7 16"/>
    <text y="7">{words}</text>
  </g>
}
