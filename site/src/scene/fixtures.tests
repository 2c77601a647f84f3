import html
import test_tabs { css, open_tab }
import ../rules/vector { Vector }

// Where each shelf is drawn, from its size and the transform of the group that it's in.
fn drawn_shelves() -> List<Area> {
  var areas = List<Area>(), transform = ""
  for token in html.tokens(Store.html().text()) {
    :start(tag) = token else continue
    if tag.name == "g" { transform = tag.get("transform") else "" }
    if tag.get("class") != "inked shelf" { continue }

    (across, down) = transform.replace("translate(", "").cut(')').0.cut(' ')
    (x, y) = (number(across), number(down))
    (length, depth) = (number(tag.get("width")), number(tag.get("height")))
    areas.push(
      if transform.ends_with("rotate(-90)") {
        Area { left: x, top: y - length, right: x + depth, bottom: y }
      } else {
        Area { left: x, top: y, right: x + length, bottom: y + depth }
      }
    )
  }

  areas
}

fn number(text: Str?) -> Int { text?.to_int() else panic("that isn't a number") }

test "the shelves that are drawn are just the ones that block his view" {
  expect drawn_shelves() == floor_plan.shelves
}

// A craved treat is drawn largest, and reaches 44 units from its spot.
test "no spot that a treat can move to is near enough to a sign for it to be covered"
    with test_tabs {
  tab = open_tab("/")
  store = tab.bounding_box(css(".store"))
  scale = F64(floor_plan.width) / store.width
  signs = tab.bounding_boxes(css(".spine[rx], .floor-sign, .exhibit"))
  expect signs.size == 12 + 3 + 3
  for sign in signs {
    corner = Vector { x: sign.x - store.x, y: sign.y - store.y } * scale
    (near, far) =
      (corner.rounded(), (corner + Vector { x: sign.width, y: sign.height } * scale).rounded())
    area = Area { left: near.x, top: near.y, right: far.x, bottom: far.y }
    expect floor_plan.treat_spots.filter(
      it => it.is_within(44, Vector.at(it).nearest_in(area).rounded())
    ) == []
  }
}

test "the store has a sign on every shelf" with test_tabs {
  tab = open_tab("/")
  expect tab.count(css(".shelf-sign")) == 12
  expect tab.count(css(".shelf-sign", text: "Candy")) == 2
}
