// Helpers that play the game as a person does: by the keys, and by what's drawn.
import test_tabs { BrowserTab, css, open_tab, wait }
import ./rules/vector { Vector }

pub fn start_trip() -> BrowserTab { open_tab("/") }

pub fn hold(tab: BrowserTab, key: Str, time: Duration) {
  tab.key_down(key)
  wait(time)
  tab.key_up(key)
}

// All the numbers in an attribute, such as the three in "translate(1,2) rotate(3)".
pub fn numbers(tab: BrowserTab, selector: Str, attribute: Str) -> List<F64> {
  var text = tab.attribute(css(selector), attribute) else panic("there's no such attribute")
  for separator in ["(", ")", ","] { text = text.replace(separator, " ") }
  text.split(' ').list().filter_map(word => word.to_float())
}

pub fn place_of(tab: BrowserTab, selector: Str) -> Vector {
  found = numbers(tab, selector, "transform")
  Vector { x: found[0], y: found[1] }
}

pub fn cart_place(tab: BrowserTab) -> Vector { place_of(tab, ".family") }
pub fn cart_degrees(tab: BrowserTab) -> F64 { numbers(tab, ".family", "transform")[2] }
