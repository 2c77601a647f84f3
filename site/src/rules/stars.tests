import ./autopilot { Turning, shop }
import ./cart { Steering }
import ./headings { facing_east }
import ./temper { Mood }
import ./trip { morning, park, run, run_until, trip_for }
import ./vector { Vector }

fn played(seed: Int, mood: Mood, turning: Turning) -> Trip {
  var trip = Trip(seed, mood)
  shop(edit trip, turning)
  trip
}

test "a careful shopper can finish any list in any mood" (seed: Int, mood: Mood) {
  expect played(seed, mood, :turn_away).has_paid
}

test "all five stars can be won in the worst mood" {
  expect stars_for(played(0, :overtired, :turn_away)) == Star.all
}

test "a shopper who never turns the cart ends in a meltdown, which earns no stars" {
  trip = played(each(0..5), :overtired, :never_turn)
  expect trip.temper.meltdown is not none and stars_for(trip) == []
}

fn trip_after(start: Steering, start_ticks: Int, idle_ticks: Int) -> Trip {
  var trip = Trip(0, :rested)
  for _ in 0..start_ticks { trip.tick(start) }
  for _ in 0..idle_ticks { trip.tick(Steering {}) }
  shop(edit trip, :turn_away)
  trip
}

test "dawdling costs a star, and a second if he nearly has a tantrum" {
  expect stars_for(trip_after(Steering {}, 0, 1800)) == [:finished, :calm, :thrifty, :unseen]
  expect stars_for(trip_after(Steering {}, 0, 10_000)) == [:finished, :thrifty, :unseen]
}

test "a craving costs a star, and a second if he grabs it" {
  past_the_balloon = Steering { push: Vector { x: 1.0, y: -0.5 } }
  up_to_the_balloon = Steering { push: Vector { x: 1.0, y: -0.15 } }
  expect stars_for(trip_after(past_the_balloon, 60, 150)) == [:finished, :calm, :thrifty, :quick]
  expect stars_for(trip_after(up_to_the_balloon, 56, 200)) == [:finished, :calm, :quick]
}

test "a trip of exactly a minute isn't under a minute" {
  (ticks, is_quick) = each((3599, true), (3600, false))
  var trip = trip_for([], :rested)
  run(edit trip, ticks - 120)
  park(edit trip, 1420.0, 780.0, facing_east)
  run_until(edit trip, it => it.has_paid)
  expect trip.ticks == ticks and stars_for(trip).has(:quick) == is_quick
}

test "a craving that he woke with costs a star, even if it ends with him coming up empty" {
  (x, letdowns) = each((170.0, 0), (800.0, 1))
  var trip = morning(:rested, [:cookie], [(:cookie, 1394, 560)], list: [])
  park(edit trip, x, 430.0, facing_east)
  run(edit trip, 36)
  park(edit trip, 1420.0, 780.0, facing_east)
  run_until(edit trip, it => it.has_paid)
  expect trip.letdowns.size == letdowns and stars_for(trip) == [:finished, :calm, :thrifty, :quick]
}
