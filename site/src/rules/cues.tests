import ./cart { Steering }
import ./headings { facing_east, facing_north, facing_west }
import ./trip { morning, park, trip_for }
import ./vector { Vector }

test "a craving, a whimper and a scream are each heard once, and a grab isn't heard at all" {
  var trip = Trip(0, :overtired), heard = List<Cue>()
  for tick in 0..5000 {
    before = copy trip
    trip.tick(Steering { push: if tick < 56 { Vector { x: 1.0, y: -0.15 } } else { Vector {} } })
    heard += cues_between(before, trip)
  }

  expect trip.basket == [:treat(:balloon)]
  expect heard == [:craved, :whimpered, :screamed]
}

fn listen(edit trip: Trip, steering: Steering = Steering {}) -> List<Cue> {
  var heard = List<Cue>()
  for _ in 0..400 {
    before = copy trip
    trip.tick(steering)
    heard += cues_between(before, trip)
  }

  heard
}

test "a crash, a distraction, a pick and the till are each heard once" {
  var trip = trip_for([:milk], :rested)
  park(edit trip, 170.0, 780.0, facing_west)
  expect listen(edit trip, steering: Steering { push: Vector { x: -1.0 } }) == [:crashed]
  park(edit trip, 1024.0, 180.0, facing_north)
  expect listen(edit trip) == [:distracted]
  park(edit trip, 1440.0, 120.0, facing_north)
  expect listen(edit trip) == [:picked]
  park(edit trip, 1420.0, 780.0, facing_east)
  expect listen(edit trip) == [:paid]
}

test "a craving is heard even on the tick that another ends with him coming up empty" {
  var trip = morning(:rested, [:cookie], [(:cookie, 1394, 560), (:duck, 734, 540)])
  park(edit trip, 825.0, 540.0, facing_west)
  for _ in 0..6 { trip.tick(Steering {}) }
  park(edit trip, 800.0, 465.0, -1.0)
  expect listen(edit trip) == [:craved] and trip.letdowns == [:cookie]
}
