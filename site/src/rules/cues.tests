import ./cart { Steering }
import ./vector { Vector }

test "a craving, a whimper and a scream are each heard once, and a grab isn't heard at all" {
  var trip = Trip(0, :overtired), heard = List<Cue>()
  for tick in 0..5000 {
    before = copy trip
    trip.tick(Steering { push: if tick < 56 { Vector { x: 1.0, y: -0.15 } } else { Vector {} } })
    heard += cues_between(before, trip)
  }

  expect trip.basket == [:treat(:balloon)]
  expect heard == [:craved, :whimpered, :screamed]
}
