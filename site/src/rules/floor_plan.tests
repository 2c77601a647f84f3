test "no treat or distraction is buried in a shelf, where it could never be seen" {
  for place in Treat.all.map(treat_place) + spare_spots + Distraction.all.map(it => it.at) {
    expect not shelves.any(shelf => shelf.has(place))
  }
}

test "no two goods are displayed on top of each other" {
  places = Grocery.all.map(grocery_place) + Treat.all.map(treat_place) + spare_spots
  for place in places {
    expect places.count(other => place.is_within(80, other)) == 1
  }
}
