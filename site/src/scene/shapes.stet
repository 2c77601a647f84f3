// Small pieces that several drawings share.
import math { tau }
import ../rules/geometry { Area }
import ../rules/vector { Vector }

pub view Rectangle(area: Area, inset: Int = 0, ...rect) {
  <rect
    x={area.left + inset}
    y={area.top + inset}
    width={area.width() - 2 * inset}
    height={area.height() - 2 * inset}
    ...
  />
}

pub fn coordinates(place: Vector) -> Text { "{place.x.to_fixed(1)},{place.y.to_fixed(1)}" }

// The points of a polygon.
pub fn starburst(spikes: Size, inner: F64, outer: F64) -> Text {
  corners = List.filled_by(2 * spikes, i => {
    Vector.toward(tau * F64(i) / F64(2 * spikes)) * (if i % 2 == 0 { outer } else { inner })
  })

  corners.map(coordinates).join(" ")
}

// A ring that's drawn clockwise from the top, for `part` out of `whole` of the way round.
pub view Gauge(radius: Int, part: Int, whole: Int) {
  if part > 0 {
    <circle
      class="gauge"
      r={radius}
      pathLength={whole}
      stroke-dasharray="{part} {whole}"
      transform="rotate(-90)"
    />
  }
}
