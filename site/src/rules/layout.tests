fn places(layout: Layout) -> List<Point> { Treat.all.map(it => layout.place(it)) }

test "with nothing moved, the treats stand where they always have" {
  expect places(Layout {}) == Treat.all.map(treat_place)
}

test "each night eight or more move to empty spots, and four or more are in the candy aisle" (
  seed: Int,
) {
  var rng = random.new(seed), layout = Layout {}
  for _ in 0..20 {
    before = places(layout)
    layout = layout.after_a_night(edit rng)
    after = places(layout)
    moved = Treat.all.filter(it => after[Int(it)] != before[Int(it)]).map(it => after[Int(it)])
    expect moved.size >= 8 and moved.all(spot => treat_spots.has(spot) and not before.has(spot))
    expect Set.of(after).size == 14
    expect after.count(it => 952 <= it.x <= 1096 and 230 <= it.y <= 620) >= 4
  }
}

test "a hundred nights give a hundred stores, in which every treat moves and every spot is used" {
  stores = List.filled_by(100, seed => {
    var rng = random.new(seed)
    places(Layout {}.after_a_night(edit rng))
  })

  expect Set.of(stores).size == 100
  expect Treat.all.all(treat => stores.any(it => it[Int(treat)] != treat_place(treat)))
  expect treat_spots.all(spot => stores.any(it => it.has(spot)))
}
