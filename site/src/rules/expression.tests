import ./cart { Steering }
import ./headings { facing_east, facing_north, facing_west }
import ./trip { fetch, morning, park, run, run_until, trip_for }

fn says(trip: Trip) -> Text { expression_on(trip).words() else "" }

test "he cries for what he's reaching for, even while he watches a distraction" {
  var trip = trip_for([:milk], :rested)
  park(edit trip, 1040.0, 300.0, facing_west)
  run(edit trip, 41)
  expect says(trip) == "Ooh?"
  run(edit trip, 1)
  expect says(trip) == "WOLLY!"

  park(edit trip, 1040.0, 300.0, facing_north)
  run(edit trip, 1)
  expect says(trip) == "Lobsta!"
  park(edit trip, 1000.0, 300.0, facing_north)
  run(edit trip, 1)
  expect says(trip) == "WOLLY!"
}

test "of two cravings beyond his reach, he cries for the one that he can see" {
  var trip = trip_for([:milk], :rested)
  park(edit trip, 1024.0, 370.0, facing_west)
  run(edit trip, 100)
  park(edit trip, 1024.0, 370.0, facing_east)
  run(edit trip, 42)
  expect trip.toddler.cravings()[0].treat == :lollipop and says(trip) == "BEAR!"
}

test "he acts innocent for two seconds after a grab, and again at the till" {
  var trip = trip_for([], :rested)
  fetch(edit trip, :treat(:cookie))
  run(edit trip, 119)
  expect expression_on(trip) == :innocent
  run(edit trip, 1)
  expect expression_on(trip) == :content

  park(edit trip, 1420.0, 780.0, facing_east)
  run_until(edit trip, it => it.has_paid)
  expect expression_on(trip) == :innocent
}

test "spinning makes him queasy, and in the end he screams" {
  var trip = trip_for([:milk], :rested)
  run_until(edit trip, it => it.is_dizzy(), steering: Steering { twist: 1.0 })
  expect says(trip) == "Urp…"
  run_until(edit trip, it => it.is_over(), steering: Steering { twist: 1.0 })
  expect says(trip) == "WAAAAAH!"
}

test "he says for two seconds that a treat was gone" {
  var trip = morning(:rested, [:cookie], [(:cookie, 1394, 560)])
  park(edit trip, 800.0, 430.0, facing_west)
  run(edit trip, 35)
  expect says(trip) == "TOOKIE!"
  run(edit trip, 120)
  expect says(trip) == "Tookie all gone!"
  run(edit trip, 1)
  expect says(trip) == ""
}

test "he says that one treat was gone while he reaches for the next, until he has that" {
  var trip = morning(:rested, [:lollipop, :gummy_bear], [(:lollipop, 1394, 560)])
  park(edit trip, 1024.0, 312.0, facing_north)
  run(edit trip, 71)
  expect trip.reaching_for()?.treat == :gummy_bear and says(trip) == "Wolly all gone!"
  run(edit trip, 1)
  expect trip.basket == [:treat(:gummy_bear)] and says(trip) == "Lobsta!"
}

test "once he craves a treat again, he stops saying that it's gone" {
  var trip = morning(:rested, [:cookie], [(:cookie, 734, 540)])
  park(edit trip, 800.0, 430.0, facing_east)
  run(edit trip, 36)
  park(edit trip, 825.0, 540.0, facing_west)
  run(edit trip, 41)
  expect says(trip) == "Tookie all gone!"
  run(edit trip, 1)
  expect says(trip) == "TOOKIE!"
}
