// A shopper for tests, who plays whole trips with the same steering that a person has.
import math { tau }
import ./cart { Cart, Steering }
import ./floor_plan { grocery_place, shelves }
import ./goods { Grocery }
import ./trip { Trip }
import ./vector { Vector }

// These are the middles of the aisles, and of the corridors that join them.
const aisles = [130.0, 370.0, 584.0, 804.0, 1024.0, 1244.0, 1464.0]
const back_corridor = 172.0
const front_corridor = 690.0

pub data Stop { at: Vector, picks: Grocery? = none }

// This goes from west to east, and ends at the till.
pub fn route(list: [Grocery]) -> List<Stop> {
  var stops: List<Stop> = [Stop { at: Vector { x: 130.0, y: front_corridor } }]
  for grocery in list.sorted_by(it => (grocery_place(it).x, -grocery_place(it).y)) {
    shelf = Vector.at(grocery_place(grocery))
    middle = if shelf.y < 100.0 {
      Vector { ..shelf, y: back_corridor }
    } else {
      Vector { ..shelf, x: aisle_at(shelf) }
    }

    go_round(edit stops, middle)
    stops.push(Stop { at: shelf + (middle - shelf).at_most(58.0), picks: grocery })
  }

  till = Vector { x: 1450.0, y: 770.0 }
  go_round(edit stops, till)
  stops + [Stop { at: till }]
}

fn aisle_at(place: Vector) -> F64 {
  aisles.min_by(x => (x - place.x).abs().to_int_clamped()) else panic("there are no aisles")
}

fn go_round(edit stops: List<Stop>, to: Vector) {
  from = stops[stops.size - 1].at
  if aisle_at(from) == aisle_at(to) and min(from.y, to.y) > back_corridor { return }
  is_by_the_back =
    min(from.y, to.y) <= back_corridor or from.y + to.y < back_corridor + front_corridor
  y = if is_by_the_back { back_corridor } else { front_corridor }
  for end in [from, to] {
    stops.push(Stop {
      at: Vector { x: if end.y > back_corridor { aisle_at(end) } else { end.x }, y },
    })
  }
}

// What the shopper does about the treats that the toddler is about to see.
pub type Turning = never_turn | turn_away

pub fn shop(edit trip: Trip, turning: Turning) {
  stops = route(trip.list)
  for i, stop in stops {
    go_to(edit trip, stop, i == stops.size - 1, it => match turning {
      :never_turn => 0.0
      :turn_away => twist_for(it, safest_turn(it))
    })
  }
}

// If turning away ends in a meltdown, this takes the trip back and plays it with forethought.
// That's slow, so it's kept for the few trips that need it.
pub fn shop_with_a_second_try(edit trip: Trip) {
  var tried = copy trip
  shop(edit tried, :turn_away)
  if tried.has_paid { trip = tried } else { shop_with_forethought(edit trip) }
}

// This shopper thinks through each leg with the toddler facing each way, and takes the calmest.
fn shop_with_forethought(edit trip: Trip) {
  stops = route(trip.list)
  for i, stop in stops {
    var best = copy trip
    go_to(edit best, stop, i == stops.size - 1, it => twist_for(it, safest_turn(it)))
    for step in -8..8 {
      var tried = copy trip
      heading = trip.cart.heading + F64(step) * tau / 16.0
      go_to(edit tried, stop, i == stops.size - 1, it => twist_for(it, heading - it.cart.heading))
      if worry(tried) < worry(best) { best = tried }
    }

    trip = best
  }
}

fn worry(trip: Trip) -> Int {
  if trip.temper.meltdown is not none { return 1_000_000 }
  if trip.has_paid { return 0 }
  trip.temper.boredom + trip.temper.upset / 2 + trip.toddler.temptations.sum(it => {
    if it.feeling is :curious(interest) { 20 * interest } else { 15_000 * Int(it.is_craved()) }
  })
}

fn go_to(edit trip: Trip, stop: Stop, is_last: Bool, twist_at: fn(Trip) -> F64) {
  while not trip.is_over() and (is_last or not has_finished(trip, stop)) {
    cart = trip.cart
    push = (stop.at - cart.position - cart.velocity * 0.25) / 20.0
    twist = twist_at(trip)
    for _ in 0..4 { trip.tick(Steering { push, twist }) }
  }
}

fn twist_for(trip: Trip, turn: F64) -> F64 { (turn - trip.cart.spin * 0.1) * 4.0 }

fn has_finished(trip: Trip, stop: Stop) -> Bool {
  if stop.picks is some(grocery) { return trip.basket.has(:grocery(grocery)) }
  (trip.cart.position - stop.at).length() < 30.0
}

fn safest_turn(trip: Trip) -> F64 {
  best = List
    .filled_by(17, i => i - 8)
    .min_by(step => step.abs() * 12 + risk(trip, F64(step) * tau / 16.0))
  F64(best else 0) * tau / 16.0
}

fn risk(trip: Trip, turn: F64) -> Int {
  soon = trip.cart.position + trip.cart.velocity * 0.15
  gaze = Cart { position: soon, heading: trip.cart.heading + turn }.gaze()
  trip.toddler.temptations.sum(it => {
    if not gaze.sees(it.at, shelves) { return 0 }
    if it.feeling is :curious(interest) { 20 + interest } else { it.strength() }
  })
}
