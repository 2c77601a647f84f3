// One trip through the store, from the door to the till.
import math { pi, tau }
import random
import ./cart { Cart, Steering }
import ./craving { Grasp, Memory, Temptation, arm_length, reach_for }
import ./floor_plan { grocery_place, shelves }
import ./geometry { Point }
import ./goods { Grocery, Item, Treat }
import ./layout { Layout }
import ./sight { Gaze }
import ./temper { Mood, Temper, Trouble }
import ./ticks { ticks_per_second }
import ./toddler { Toddler }
import ./vector { Vector }

pub const list_size = 9
pub const picking_range = 72

// The parent needs a free hand to pick or pay, so the cart can't be spinning faster than this.
const steady_spin = 1.5
const crash_speed = 150.0
const crash_upset = 4000

// Once the cart has turned this far without a rest, he's dizzy, and it upsets him on each tick.
const dizzy_twirl = 2.0 * tau
const dizzy_upset = 70

pub type Errand = pick(Grocery) | pay

pub table ticks_needed(errand: Errand) -> Int {
  :pick(_) => 48
  :pay     => 120
}

pub type Trip {
  pub readonly list: List<Grocery>,
  pub readonly temper: Temper,
  pub readonly toddler: Toddler = Toddler(),
  pub readonly cart: Cart = Cart { position: Vector.at(floor_plan.entrance), heading: -pi / 2.0 },
  pub readonly basket: List<Item> = [],
  pub readonly ticks: Int = 0,
  pub readonly errand: Errand? = none,
  errand_ticks: Int = 0,
  pub readonly has_paid: Bool = false,
  pub readonly crashes: Int = 0,
  pub readonly pirouettes: Int = 0,
  // These are the treats that he has reached for and found gone, in order.
  pub readonly letdowns: List<Treat> = [],
  last_grasp: (Grasp, Int)? = none,
  // This is how far the cart has turned since it was last steady.
  twirl: F64 = 0.0,
}
  // The till can't be passed with anything missing.
  claim if @has_paid {
    every grocery in @list { @basket.has(:grocery(grocery)) }
  }
  // Nobody is ever charged for a treat that he hasn't seen.
  claim every item in @basket {
    if item is :treat(treat) { @toddler.has_had_a_good_look_at(treat) }
  }
  // Nobody is charged twice for one thing, or for a grocery that they didn't come for.
  claim every item: Item { @basket.count(it => it == item) <= 1 }
  claim every item in @basket {
    match item {
      :grocery(grocery) => @list.has(grocery)
      :treat(treat) => @toddler.is_done_with(treat)
    }
  }

pub fn Trip.new(seed: Int, mood: Mood) -> Trip {
  claim result.basket.is_empty() and result.toddler == Toddler()

  Trip { list: shopping_list(seed), temper: Temper(mood) }
}

pub fn Trip.waking_with(memories: [Memory], list: [Grocery], mood: Mood, layout: Layout) -> Trip {
  Trip { list, temper: Temper(mood), toddler: Toddler(layout: layout, memories: memories) }
}

// The birthday candles are on every list, since they're halfway down the candy aisle.
pub fn shopping_list(seed: Int) -> List<Grocery> {
  var rng = random.new(seed)
  chosen = rng.sample(Grocery.all.filter(it => it != :candles), list_size - 1)
  Grocery.all.filter(it => it == :candles or chosen.has(it))
}

pub fn Trip.seat(self) -> Point { @cart.position.rounded() }
pub fn Trip.is_over(self) -> Bool { @has_paid or @temper.meltdown is not none }
pub fn Trip.is_dizzy(self) -> Bool { @twirl > dizzy_twirl }

pub fn Trip.still_needed(self) -> List<Grocery> {
  @list.filter(it => not @basket.has(:grocery(it)))
}

// How many cravings he has had today, with those that he woke with. Coming up empty leaves him
// merely curious again, so the letdowns are all that's left of those cravings.
pub fn Trip.cravings_so_far(self) -> Int {
  @toddler.temptations.count(it => it.feeling is :craving(_) | :satisfied) + @letdowns.size
}

pub fn Trip.recent_grasp(self) -> Grasp? {
  (grasp, tick) = try @last_grasp
  if @ticks - tick < 2 * ticks_per_second { grasp } else { none }
}

pub fn Trip.ticks_spent_on(self, errand: Errand) -> Int {
  if @errand == errand { @errand_ticks } else { 0 }
}

pub fn Trip.reaching_for(self) -> Temptation? {
  claim if result is some(chosen) { chosen.is_craved_within_reach(@seat()) }
  claim every other in @toddler.temptations {
    if other.feeling is :craving(strength) and @seat().is_within(arm_length, other.remembered_at) {
      result is some(chosen) and chosen.feeling is :craving(strongest) and strongest >= strength
    }
  }

  @toddler.temptations[try reach_for(@toddler.temptations, @seat())]
}

spec fn Trip.grasp_since(self, earlier: Trip) -> Grasp? {
  if @basket.get(earlier.basket.size) is some(:treat(treat)) { return :got(treat) }
  :missed(try @letdowns.get(earlier.letdowns.size))
}

pub fn Trip.tick(edit self, steering: Steering) {
  // A craving starts or grows only while he can see the treat from where the cart now is.
  claim @toddler.temptations.size == old @toddler.temptations.size
  claim every i, before in old @toddler.temptations {
    @cart.gaze().sees(before.at, shelves) or @toddler.temptations[i].is_no_keener_than(before)
  }

  // He does notice each treat that he can see, unless he's watching a distraction. Nothing else
  // changes how he feels about one, apart from grabbing it or finding it gone.
  claim old @is_over()
    or @toddler.has_felt_on_from(old @toddler, @cart.gaze(), @grasp_since(old self))

  // He remembers a craving just where he last saw it while undistracted.
  claim old @is_over() or @toddler.has_remembered_on_from(old @toddler, @cart.gaze())

  // Nothing but his own eyes distracts him, and nothing makes a distraction new again.
  claim old @is_over() or @toddler.has_watched_on_from(old @toddler, @cart.gaze())

  // A treat gets into the cart only from within arm's length of where the cart now is, and no
  // treat moves during a trip.
  claim @toddler.layout == old @toddler.layout
  claim every item in @basket {
    if item is :treat(treat) and not (old @basket).has(item) {
      @seat().is_within(arm_length, @toddler.layout.place(treat))
    }
  }

  // He reaches on every tick, whatever he's watching and however the cart is moving.
  claim old @is_over()
    or @toddler.has_reached_on_from(old @toddler, @seat(), @grasp_since(old self))

  // Nothing leaves the cart, and no treat gets in but the one that he grabbed.
  claim every i, item in old @basket { @basket.get(i) == item }
  claim every i in old @basket.size + 1..@basket.size { @basket[i] is :grocery(_) }

  // The list never changes, a grocery is picked only in its circle, and paying is done at the till.
  claim @list == old @list
  claim every grocery: Grocery {
    if @basket.has(:grocery(grocery)) and not (old @basket).has(:grocery(grocery)) {
      @seat().is_within(picking_range, grocery_place(grocery))
    }
  }

  claim if @has_paid and not old @has_paid { floor_plan.checkout.has(@seat()) }

  // His fuss can't reach 70% with no near tantrum on the receipt, or 100% with no meltdown.
  claim old @is_over() or @temper.percent() < 70 or not @temper.near_tantrums.is_empty()
  claim old @is_over() or (@temper.meltdown is not none) == (@temper.percent() == 100)

  // Every near tantrum stays on record for the receipt.
  claim every i, outburst in old @temper.near_tantrums { @temper.near_tantrums.get(i) == outburst }

  // The cart can't change once it's paid for or he has melted down. Until then, the clock runs.
  claim if old @has_paid or old @temper.meltdown is not none {
    identical(self, old self)
  } else {
    @ticks == old @ticks + 1
  }

  if @is_over() { return }
  @ticks += 1
  var jolts = @drive(steering)
  jolts += @mind_toddler(@cart.gaze())
  if @toddler.watching is none { @temper.brood(@toddler.cravings().size) }
  @temper.endure(jolts + @toddler.longings(@seat()), @toddler.watching is not none, @ticks)
  if not @is_over() { @run_errand() }
}

// Returns whatever he didn't like about the ride.
fn Trip.drive(edit self, steering: Steering) -> List<Trouble> {
  var jolts = List<Trouble>()
  is_wet = floor_plan.spill.has(@seat())
  if @cart.roll(steering, is_wet, floor_plan.obstacles) > crash_speed {
    @crashes += 1
    jolts.push(Trouble { cause: :crash, size: crash_upset })
  }

  turns_before = (@twirl / tau).floor()
  @twirl = if @is_steady() { 0.0 } else { @twirl + @cart.spin.abs() / F64(ticks_per_second) }
  if (@twirl / tau).floor() > turns_before { @pirouettes += 1 }
  if @is_dizzy() { jolts.push(Trouble { cause: :dizziness, size: dizzy_upset }) }
  jolts
}

fn Trip.is_steady(self) -> Bool { @cart.spin.abs() <= steady_spin }

// Returns his upset, if he has come up empty.
fn Trip.mind_toddler(edit self, gaze: Gaze) -> List<Trouble> {
  claim @toddler.has_felt_on_from(old @toddler, gaze, @grasp_since(old self))
  claim @toddler.has_remembered_on_from(old @toddler, gaze)
  claim @toddler.has_watched_on_from(old @toddler, gaze)
  claim @toddler.has_reached_on_from(old @toddler, gaze.eye, @grasp_since(old self))
  claim if @grasp_since(old self) is some(:got(treat)) {
    @basket == old @basket + [:treat(treat)]
      and gaze.eye.is_within(arm_length, @toddler.layout.place(treat))
  } else {
    @basket == old @basket
  }

  @toddler.look(gaze)
  grasp = @toddler.reach(gaze.eye) else return []
  @last_grasp = (grasp, @ticks)
  match grasp {
    :got(treat) => {
      @basket.push(:treat(treat))
      @temper.soothe()
      []
    }
    :missed(treat) => {
      @letdowns.push(treat)
      [Trouble { cause: :gone(treat), size: crash_upset }]
    }
  }
}

fn Trip.run_errand(edit self) {
  claim every i, item in old @basket { @basket.get(i) == item }
  claim every i in old @basket.size..@basket.size { @basket[i] is :grocery(_) }

  here = @errand_here()
  @errand_ticks = if here == @errand { @errand_ticks + 1 } else { 1 }
  @errand = here
  errand = here else return
  if @errand_ticks < ticks_needed(errand) { return }

  @errand = none
  match errand {
    :pick(grocery) => @basket.push(:grocery(grocery))
    :pay => @has_paid = true
  }
}

fn Trip.errand_here(self) -> Errand? {
  if not @is_steady() { return none }
  needed = @still_needed()
  if needed.is_empty() and floor_plan.checkout.has(@seat()) { return :pay }
  :pick(try needed.first_where(it => @seat().is_within(picking_range, grocery_place(it))))
}
