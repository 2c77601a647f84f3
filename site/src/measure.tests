// Helpers that measure the page on screens of many sizes.
import test_tabs { BoundingBox, BrowserTab, css }

// Phones and tablets, each held both ways, with sizes on both sides of the style sheets' breaks.
pub fn screen_sizes() -> List<(Int, Int)> {
  upright: List<(Int, Int)> = [
    (320, 568), (360, 620), (375, 667), (390, 780), (430, 932), (621, 900), (768, 1040),
    (800, 1041), (1041, 1366),
  ]
  upright + upright.map(it => (it.1, it.0))
}

// If this fails, it lists the sizes at which `holds` didn't. The window is left at the last size.
pub fn expect_after_each_resize(tab: BrowserTab, sizes: [(Int, Int)], holds: fn() -> Bool) {
  var failures = List<(Int, Int)>()
  for (width, height) in sizes {
    tab.resize(width, height)
    if not holds() { failures.push((width, height)) }
  }

  expect failures == []
}

pub fn is_inside(inner: BoundingBox, outer: BoundingBox) -> Bool {
  outer.x <= inner.x <= outer.x + outer.width - inner.width
    and outer.y <= inner.y <= outer.y + outer.height - inner.height
}

pub const dashboard_parts =
  ".dashboard :is(.face, .fuss, .cravings, ul, .clock, button, .minimap, .today > *)"

// Whether no part of it is cut off, or overlaps another or the spin buttons.
pub fn is_dashboard_whole(tab: BrowserTab) -> Bool {
  boxes = tab.bounding_boxes(css("{dashboard_parts}, .spinners"))
  boxes.all(box => boxes.count(other => other.overlaps(box)) == 1)
    and not tab.overflows_horizontally(css(".dashboard, .fuss, .cravings, .shopping-list, .today"))
}
