import html

// Where each shelf is drawn, from its size and the transform of the group that it's in.
fn drawn_shelves() -> List<Area> {
  var areas = List<Area>(), transform = ""
  for token in html.tokens(Store.html().text()) {
    :start(tag) = token else continue
    if tag.name == "g" { transform = tag.get("transform") else "" }
    if tag.get("class") != "inked shelf" { continue }

    (across, down) = transform.replace("translate(", "").cut(')').0.cut(' ')
    (x, y) = (number(across), number(down))
    (length, depth) = (number(tag.get("width")), number(tag.get("height")))
    areas.push(
      if transform.ends_with("rotate(-90)") {
        Area { left: x, top: y - length, right: x + depth, bottom: y }
      } else {
        Area { left: x, top: y, right: x + length, bottom: y + depth }
      }
    )
  }

  areas
}

fn number(text: Str?) -> Int { text?.to_int() else panic("that isn't a number") }

test "the shelves that are drawn are just the ones that block his view" {
  expect drawn_shelves() == floor_plan.shelves
}
