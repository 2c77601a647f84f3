import ./headings { facing_east, facing_north, facing_west }

pub fn park(edit trip: Trip, x: F64, y: F64, heading: F64) {
  trip.cart = Cart { position: Vector { x, y }, heading }
}

pub fn run(edit trip: Trip, ticks: Int, steering: Steering = Steering {}) {
  for _ in 0..ticks { trip.tick(steering) }
}

pub fn run_until(edit trip: Trip, is_done: fn(Trip) -> Bool, steering: Steering = Steering {}) {
  while not is_done(trip) {
    if trip.is_over() { panic("the trip ended first") }
    trip.tick(steering)
  }
}

// Parks on the open floor in front of a place, with the toddler facing it.
pub fn park_facing(edit trip: Trip, place: Point) {
  for quarter in 0..4 {
    heading = F64(quarter) * pi / 2.0
    seat = Vector.at(place) + Vector.toward(heading) * 55.0
    if floor_plan.obstacles.all(it => (seat - seat.nearest_in(it)).length() > 50.0) {
      park(edit trip, seat.x, seat.y, heading)
      return
    }
  }

  panic("there's no room for a cart at {place.x}, {place.y}")
}

// Waits by an item until the parent has picked it, or the toddler has grabbed it.
pub fn fetch(edit trip: Trip, item: Item) {
  park_facing(edit trip, match item {
    :grocery(grocery) => grocery_place(grocery)
    :treat(treat) => trip.toddler.layout.place(treat)
  })

  run_until(edit trip, it => it.basket.has(item))
}

pub fn trip_for(list: [Grocery], mood: Mood) -> Trip { Trip { list, temper: Temper(mood) } }

// He wakes remembering these treats where they stood on Monday, and some have since been moved.
pub fn morning(
  mood: Mood,
  cravings: [Treat],
  moves: [(Treat, Int, Int)],
  list: [Grocery] = [:milk],
) -> Trip {
  memories =
    cravings.map(treat => Memory { treat, at: floor_plan.treat_place(treat), ticks_seen: 42 })
  layout = Layout { moved: Map.of(moves, ((treat, x, y)) => (treat, Point { x, y })) }
  Trip.waking_with(memories, list, mood, layout)
}

fn trip_for_milk() -> Trip { trip_for([:milk], :hungry) }

test "every list has nine different things, and the candles are one" (seed: Int) {
  list = Trip(seed, :rested).list
  expect list.size == 9 and Set.of(list).size == 9 and list.has(:candles)
}

test "waiting by a grocery picks it once, if it's on the list" {
  var trip = trip_for_milk()
  park(edit trip, 1240.0, 120.0, facing_north)
  run(edit trip, 100)
  park(edit trip, 1440.0, 120.0, facing_north)
  run(edit trip, 47)
  expect trip.basket == []
  run(edit trip, 200)
  expect trip.basket == [:grocery(:milk)] and trip.still_needed() == []
}

test "a grocery is picked from the edge of its circle, and not from beyond it" {
  (y, count) = each((138.0, 1), (139.0, 0))
  var trip = trip_for_milk()
  park(edit trip, 1440.0, y, facing_north)
  run(edit trip, 48)
  expect trip.basket.size == count
}

test "time spent by a grocery is lost on leaving it, and doesn't count toward another" {
  var trip = trip_for([:milk, :eggs], :rested)
  for x in [1440.0, 1340.0, 1440.0, 1240.0] {
    park(edit trip, x, 120.0, facing_north)
    run(edit trip, 47)
  }

  expect trip.basket == []
  expect trip.ticks_spent_on(:pick(:eggs)) == 47 and trip.ticks_spent_on(:pick(:milk)) == 0
  run(edit trip, 1)
  expect trip.basket == [:grocery(:eggs)] and trip.still_needed() == [:milk]
}

test "a grab and a pick on the same tick both land in the cart" {
  var trip = trip_for([:candles], :rested)
  park(edit trip, 1010.0, 440.0, facing_west)
  run(edit trip, 29)
  park(edit trip, 1028.0, 432.0, facing_west)
  run(edit trip, 47)
  expect trip.basket == []
  run(edit trip, 1)
  expect trip.basket == [:treat(:chocolate), :grocery(:candles)]
}

test "paying needs a steady cart at the checkout" {
  var trip = trip_for([], :rested)
  park(edit trip, 1420.0, 734.0, facing_east)
  run(edit trip, 150)
  park(edit trip, 1420.0, 780.0, facing_east)
  run(edit trip, 150, steering: Steering { twist: 1.0 })
  park(edit trip, 1420.0, 735.0, facing_east)
  run(edit trip, 119)
  expect not trip.is_over()
  run(edit trip, 1)
  expect trip.has_paid
}

test "nothing can be picked during a pirouette, and a third one makes him dizzy" {
  var trip = trip_for_milk()
  park(edit trip, 1440.0, 120.0, facing_north)
  run(edit trip, 180, steering: Steering { twist: -1.0 })
  expect trip.basket == [] and trip.pirouettes == 1 and not trip.is_dizzy()
  run(edit trip, 30, steering: Steering { twist: -1.0 })
  expect trip.pirouettes == 2 and trip.is_dizzy() and trip.temper.upset > 0
}

test "the till takes payment only for a finished list" {
  var trip = trip_for_milk()
  park(edit trip, 1420.0, 780.0, facing_east)
  run(edit trip, 200)
  expect not trip.is_over()
  trip.basket = [:grocery(:milk)]
  run(edit trip, 200)
  expect trip.has_paid and trip.ticks == 320
}

test "a treat that he can see and reach ends up in the cart, and quiets him" {
  var trip = trip_for_milk()
  park(edit trip, 800.0, 430.0, facing_west)
  run(edit trip, 76)
  expect trip.reaching_for()?.treat == :cookie and trip.temper.upset > 0
  run(edit trip, 1)
  expect trip.basket == [:treat(:cookie)] and trip.temper.upset == 0
}

test "while he watches the lobsters, he still grabs the lollipop that he remembers" {
  var trip = trip_for_milk()
  park(edit trip, 1040.0, 300.0, facing_west)
  run(edit trip, 42)
  expect trip.reaching_for() is none

  park(edit trip, 1000.0, 300.0, facing_north)
  run(edit trip, 35)
  expect trip.toddler.watching == :lobsters and trip.toddler.in_view == []
  expect trip.reaching_for()?.treat == :lollipop and trip.basket == []
  run(edit trip, 1)
  expect trip.toddler.watching == :lobsters and trip.basket == [:treat(:lollipop)]
}

test "a treat that he can see but can't reach ends the trip in a meltdown" {
  var trip = trip_for_milk()
  park(edit trip, 825.0, 430.0, facing_west)
  run(edit trip, 600)
  expect trip.temper.meltdown?.cause == :treat(:cookie)
  expect trip.is_over() and not trip.has_paid and trip.basket == []
}

test "a crash upsets him, and a nudge doesn't" {
  var trip = trip_for_milk()
  park(edit trip, 60.0, 780.0, facing_west)
  run(edit trip, 60, steering: Steering { push: Vector { x: -1.0 } })
  expect trip.crashes == 0 and trip.temper.upset == 0
  park(edit trip, 170.0, 780.0, facing_west)
  run(edit trip, 60, steering: Steering { push: Vector { x: -1.0 } })
  expect trip.crashes == 1 and trip.temper.percent() == 9
}

test "a craving that he has left far behind still wears his patience down" {
  var trip = trip_for_milk()
  run(edit trip, 100)
  expect trip.temper.boredom == 1200
  park(edit trip, 825.0, 430.0, facing_west)
  run(edit trip, 42)
  park(edit trip, 170.0, 780.0, facing_west)
  before = trip.temper.boredom
  run(edit trip, 100)
  expect trip.temper.boredom == before + 1600
}

test "the lobster tank buys time, and he doesn't brood while he watches it" {
  var trip = trip_for_milk()
  run(edit trip, 2000)
  park(edit trip, 825.0, 430.0, facing_west)
  run(edit trip, 42)
  before = trip.temper.boredom
  park(edit trip, 1024.0, 180.0, facing_north)
  run(edit trip, 300)
  expect trip.temper.fuss() == before - 21_000
  run(edit trip, 1)
  expect trip.temper.fuss() == before - 21_000 + 16
}

test "a distraction that has worn off stays stale after a grab" {
  var trip = trip_for([:milk], :rested)
  park(edit trip, 1024.0, 180.0, facing_north)
  run(edit trip, 300)
  fetch(edit trip, :treat(:cookie))
  park(edit trip, 1024.0, 180.0, facing_north)
  run(edit trip, 1)
  expect trip.toddler.watching is none
}

test "the cart drifts further on the spill than beside it" {
  (y, low, high) = each((700.0, 75.0, 90.0), (780.0, 40.0, 50.0))
  var trip = trip_for_milk()
  park(edit trip, 900.0, y, facing_west)
  trip.cart.velocity = Vector { x: 100.0 }
  run(edit trip, 60)
  expect low < trip.cart.position.x - 900.0 < high
}

test "a meltdown on the last tick of paying still ends the trip unpaid" {
  // Boredom alone melts him down on tick 4348 when he has skipped his nap.
  (idle_ticks, has_paid) = each((4227, true), (4228, false))
  var trip = trip_for([], :overtired)
  run(edit trip, idle_ticks)
  park(edit trip, 1420.0, 780.0, facing_east)
  run(edit trip, 120)
  expect trip.has_paid == has_paid and (trip.temper.meltdown is none) == has_paid
}

test "two cravings wear his patience twice as fast, and a grab gives none of it back" {
  var trip = trip_for_milk()
  park(edit trip, 1024.0, 370.0, facing_west)
  run(edit trip, 42)
  expect trip.toddler.cravings().map(it => it.treat) == [:lollipop, :chocolate]
  before = trip.temper.boredom
  park_facing(edit trip, floor_plan.treat_place(:chocolate))
  run(edit trip, 35)
  expect trip.temper.boredom == before + 35 * 20
  run(edit trip, 1)
  expect trip.basket == [:treat(:chocolate)] and trip.temper.boredom == before + 35 * 20 + 16

  // All that's left of his upset is this tick's pining for the lollipop.
  expect trip.temper.upset == 42
}

// This judges by the fixtures and the picture's edges, and not by the obstacles that the cart is
// given, so it notices one that's left off that list.
test "the walls and the low fixtures stop the cart, as the shelves do" {
  (x, y) = each((130.0, 285.0), (480.0, 780.0), (712.0, 170.0), (1420.0, 780.0), (250.0, 700.0))
  push = Vector.toward(F64(each(0..4)) * pi / 2.0)
  var trip = trip_for([:milk], :rested)
  park(edit trip, x, y, facing_west)
  for _ in 0..180 {
    trip.tick(Steering { push })
    seat = trip.seat()
    expect 20 < seat.x < floor_plan.width - 20 and 20 < seat.y < floor_plan.height - 20
    expect not floor_plan.fixtures.any(it => it.area.has(seat))
  }
}

test "wild driving from anywhere keeps the cart on the floor, and the trip comes to an end" (
  seed: Int,
  mood: Mood,
  start: Grocery,
) {
  set_time_limit(120s)
  var trip = Trip(seed, mood), rng = random.new(seed)
  park_facing(edit trip, grocery_place(start))
  while not trip.is_over() {
    push = Vector { x: F64(rng.below(3) - 1), y: F64(rng.below(3) - 1) }
    steering = Steering { push, twist: F64(rng.below(3) - 1) }
    for _ in 0..rng.below(90) {
      trip.tick(steering)
      seat = trip.seat()
      expect 20 < seat.x < floor_plan.width - 20 and 20 < seat.y < floor_plan.height - 20
      expect not floor_plan.fixtures.any(it => it.area.has(seat))
    }

    // His patience is four minutes at most, and the distractions together buy under three more.
    expect trip.ticks < 7 * 60 * ticks_per_second
  }
}

fn craved(trip: Trip) -> List<Treat> { trip.toddler.cravings().map(it => it.treat) }

test "he doesn't reach for a moved treat behind him until he glimpses it, and then he grabs it" {
  var trip = morning(:rested, [:donut], [(:donut, 1394, 560)])
  park(edit trip, 1460.0, 560.0, facing_east)
  run(edit trip, 100)
  expect trip.reaching_for() is none and trip.temper.upset == 0
  expect trip.toddler.cravings()[0].remembered_at == Point { x: 474, y: 228 }

  run_until(edit trip, it => it.toddler.in_view.has(:donut), steering: Steering { twist: 1.0 })
  expect trip.reaching_for()?.remembered_at == Point { x: 1394, y: 560 }
  run(edit trip, 34)
  expect trip.basket == []
  run(edit trip, 1)
  expect trip.basket == [:treat(:donut)] and trip.letdowns == []
}

test "he comes up empty for the stronger craving, and then grabs the other" {
  (mood, upset) = each((Mood.rested, 4000), (Mood.hungry, 8000))
  memories = [
    Memory { treat: :donut, at: Point { x: 734, y: 540 }, ticks_seen: 42 },
    Memory { treat: :cookie, at: Point { x: 734, y: 430 }, ticks_seen: 42 },
  ]
  var trip = Trip.waking_with(memories, [:milk], mood, Layout {})
  park(edit trip, 785.0, 485.0, facing_east)
  run(edit trip, 35)
  expect trip.reaching_for()?.treat == :donut and craved(trip) == [:donut, :cookie]

  // He's pining for the cookie too, which adds 21 on this tick.
  before = trip.temper.upset
  run(edit trip, 1)
  expect trip.temper.upset == before + upset + 21 * mood.touchiness
  expect trip.letdowns == [:donut] and craved(trip) == [:cookie] and trip.crashes == 0
  run(edit trip, 35)
  expect trip.basket == []
  run(edit trip, 1)
  expect trip.basket == [:treat(:cookie)] and craved(trip) == []
}

test "he gets nothing at the old place, though the treat is within reach or another stands there" {
  var trip = morning(:rested, [:lollipop], [(:lollipop, 1094, 240), (:duck, 954, 300)])
  park(edit trip, 1024.0, 270.0, facing_north)
  run(edit trip, 36)
  expect trip.seat().is_within(arm_length, trip.toddler.layout.place(:lollipop))
  expect trip.letdowns == [:lollipop] and trip.basket == []

  // It upsets him even while he watches the lobsters.
  expect trip.toddler.watching == :lobsters and trip.temper.upset == 4000
}

test "he pines by the place that he remembers, and staring at that doesn't correct him" {
  var trip = morning(:rested, [:cookie], [(:cookie, 1394, 560)])
  park(edit trip, 825.0, 430.0, facing_west)
  run(edit trip, 100)
  expect trip.toddler.longings(trip.seat()) == [Trouble { cause: :treat(:cookie), size: 19 }]
  expect trip.toddler.cravings()[0].is_misremembered()
}

test "a glimpse corrects nothing while he's distracted" {
  var trip = morning(:rested, [:donut], [(:donut, 1094, 240)])
  park(edit trip, 1024.0, 420.0, facing_north)
  run(edit trip, 300)
  expect trip.toddler.cravings()[0].is_misremembered()
  run(edit trip, 1)
  expect not trip.toddler.cravings()[0].is_misremembered()
}

test "a treat can be seen and grabbed at every spot, and none is in view or near at the door" {
  spot = each(floor_plan.treat_spots + Treat.all.map(floor_plan.treat_place))
  var trip = morning(:rested, [], [(:donut, spot.x, spot.y)])
  expect not trip.cart.gaze().sees(spot, []) and not trip.seat().is_within(170, spot)
  fetch(edit trip, :treat(:donut))
}
