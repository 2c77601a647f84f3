// The parts of the store that never change.
import random
import ../rules/floor_plan { Fixture, Section, checkout, spill }
import ../rules/geometry { Area }
import ../rules/goods { Grocery }
import ./goods_art { ItemArt }
import ./shapes { Rectangle }

// The style sheet gives each section this many colors for its packets.
const shades = 3

pub view Store() {
  <svg class="store" viewBox="0 0 {floor_plan.width} {floor_plan.height}" aria-hidden="true">
    <Floor/>
    <g class="shadows" transform="translate(5 7)">
      for i, fixture in floor_plan.fixtures key i { <Rectangle area={fixture.area} rx="6"/> }
    </g>
    for i, fixture in floor_plan.fixtures key i {
      <g class="section-{fixture.section.name}">
        match fixture.section {
          :banana_stand => <FruitStand area={fixture.area} fruit={:bananas}/>
          :apple_stand => <FruitStand area={fixture.area} fruit={:apples}/>
          :flowers => <Flowers area={fixture.area}/>
          :till => <Till area={fixture.area}/>
          :exhibit => <Rectangle class="inked" area={fixture.area} rx="6" fill="#c9d2da"/>
          else => <Shelf fixture={fixture}/>
        }
      </g>
    }
  </svg>
}

view Floor() {
  <pattern id="tiles" width="100" height="100" patternUnits="userSpaceOnUse">
    <path fill="#e9e2d3" d="M0 0H100V100H0Z"/>
    <path fill="#e1d9c8" d="M0 0H50V100H100V50H0Z"/>
  </pattern>
  <pattern id="stripes" width="48" height="48" patternUnits="userSpaceOnUse">
    <path fill="#f1c4d4" d="M0 0H24L0 24ZM48 0V24L24 48H0Z"/>
  </pattern>
  <rect width={floor_plan.width} height={floor_plan.height} fill="url(#tiles)"/>
  <Rectangle area={floor_plan.candy_aisle} fill="url(#stripes)"/>
  <rect x="80" y="846" width="180" height="60" rx="8" fill="#6f5f78"/>
  <text class="floor-sign" x="170" y="880" fill="#e9e2d3">"Welcome"</text>
  <Rectangle area={checkout} rx="14" fill="#d3cab6"/>
  <text class="floor-sign" x={checkout.left + 85} y={checkout.top + 56} fill="#6f5f78">
    "Checkout"
  </text>
  <g transform="translate({spill.left} {spill.top})">
    <path
      fill="#b3dcea"
      d="M4 40C-6 0 50-6 90 3S170-8 210 2S244 40 238 66S236 116 180 108S110 116 60 109S-8 100 2 70Z"
    />
    <path class="glint" d="M24 34Q28 18 50 18M180 92Q210 94 216 76"/>
    <text class="floor-sign" x="120" y="62" fill="#43809a">"Wet floor"</text>
  </g>
}

// A shelf is drawn lying along the x axis, and then turned if it runs down the store.
view Shelf(fixture: Fixture) {
  area = fixture.area
  (length, depth) = (max(area.width(), area.height()), min(area.width(), area.height()))
  is_turned = area.height() > area.width()
  sign_width = fixture.section.sign.size * 14 + 26

  <g
    transform={
      if is_turned {
        "translate({area.left} {area.bottom}) rotate(-90)"
      } else {
        "translate({area.left} {area.top})"
      }
    }
  >
    <rect class="inked shelf" width={length} height={depth} rx="4"/>
    for shade, path in packets(length, depth, area.left) key shade {
      <path class="packets shade-{shade}" d={path}/>
    }
    <rect class="spine" x="1" y={depth / 2 - 4} width={length - 2} height="8"/>
    <g transform="translate({length / 2} {depth / 2})">
      <rect class="spine" x={-sign_width / 2} y="-15" width={sign_width} height="30" rx="15"/>
      <text class="shelf-sign" y="6">{fixture.section.sign}</text>
    </g>
  </g>
}

// Rows of packets along both sides of a shelf. There are hundreds, so each shade is a single path.
fn packets(length: Int, depth: Int, seed: Int) -> List<Text> {
  var rng = random.new(seed), paths = List.filled(shades, Text(""))
  for side in [-1, 1] {
    var x = 7
    while x < length - 16 {
      (shade, width, reach) = (rng.below(shades), 7 + rng.below(7), depth / 2 - 12 - rng.below(8))
      for _ in 0..2 + rng.below(3) {
        if x + width > length - 5 {
          x = length
          break
        }

        paths[shade].add("M{x} {depth / 2 + side * 7}h{width}v{side * reach}h-{width}z")
        x += width + 5
      }
    }
  }

  paths
}

view FruitStand(area: Area, fruit: Grocery) {
  <Rectangle class="inked" area={area} rx="6" fill="#d9a869"/>
  <Rectangle area={area} inset={8} rx="3" fill="#b07f48"/>
  for i in 0..16 {
    <g
      transform="translate({area.left + 21 + i % 4 * 22} {area.top + 22 + i / 4 * 22}) rotate({i * 47 % 60 - 30}) scale(0.7)"
      opacity="0.8"
    >
      <ItemArt item={:grocery(fruit)}/>
    </g>
  }
}

view Flowers(area: Area) {
  <Rectangle class="inked" area={area} rx="6" fill="#6aa56f"/>
  for i in 0..17 {
    <g transform="translate({area.left + 19 + i * 12} {area.top + 22 + i % 2 * 30}) rotate({i * 25})">
      <path class="petals shade-{i % shades}" d="M-6 0h0M6 0h0M0-6h0M0 6h0"/>
      <circle r="3.5" fill="#ffdf4f"/>
    </g>
  }
}

view Till(area: Area) {
  <Rectangle class="inked" area={area} rx="6" fill="#c9d2da"/>
  <g class="inked" transform="translate({area.left} {area.top})">
    <rect x="14" y="14" width="140" height="36" rx="4" fill="#5b5266"/>
    <path d="M42 14V50M70 14V50M98 14V50M126 14V50"/>
    <rect x="228" y="10" width="46" height="34" rx="4" fill="#f6f1e7"/>
    <rect x="235" y="16" width="32" height="11" fill="#7fe0a8"/>
    <ellipse cx="190" cy="46" rx="24" ry="12" fill="#e8433f"/>
    <circle cx="190" cy="39" r="12" fill="#c98d63"/>
    <path d="M178 39A12 12 0 0 0 202 39Q190 30 178 39Z" fill="#ddd8e0"/>
  </g>
}
