// The toddler, from one tick to the next: what he looks at, what upsets him and what he grabs.
import ./craving { Grasp, Memory, Temptation, arm_length, reach_for, ticks_to_crave }
import ./floor_plan { Distraction, shelves }
import ./geometry { Point }
import ./goods { Treat }
import ./layout { Layout }
import ./sight { Gaze }
import ./temper { Trouble }
import ./ticks { ticks_per_second }

// A grab takes 0.6 seconds.
pub const ticks_to_grab = 36
claim ticks_to_grab * 10 == ticks_per_second * 6

pub const ticks_of_novelty = 5 * ticks_per_second

// When he's this close to a craving, he knows that it's there without looking.
pub const pining_range = 170

// On each tick, a craving upsets him by a fixed amount, and by one more for each so much of its
// strength.
const upset_in_view = 30
const strength_per_upset_in_view = 16
const upset_nearby = 12
const strength_per_upset_nearby = 40

pub const cravings_kept_overnight = 2

pub type Toddler {
  pub readonly layout: Layout,
  pub readonly temptations: List<Temptation>,
  pub readonly in_view: List<Treat> = [],
  pub readonly watching: Distraction? = none,
  ticks_watched: Map<Distraction, Int> = Map(),
  stretch: Stretch? = none,
}
  // The place where he can see and grab a treat is the place where it really is today.
  claim every temptation in @temptations { temptation.at == @layout.place(temptation.treat) }
  // Each treat is displayed in just one place.
  claim every i, one in @temptations {
    every j, other in @temptations { i == j or one.treat != other.treat }
  }
  claim if @stretch is some(stretch) { 0 < stretch.ticks < ticks_to_grab }
  // No distraction holds him for more than five seconds in all.
  claim every _, ticks in @ticks_watched { ticks <= 5 * ticks_per_second }

type Stretch { toward: Int, ticks: Int }

// For how many ticks in a row he has been stretching toward the temptation at this position.
pub spec fn Toddler.ticks_stretched(self, toward: Int) -> Int {
  if @stretch is some(stretch) and stretch.toward == toward { stretch.ticks } else { 0 }
}

pub fn Toddler.new(layout: Layout = Layout {}, memories: [Memory] = []) -> Toddler {
  claim result.layout == layout
  claim every temptation in result.temptations { temptation.has_just_woken_with(memories) }
  claim every i: Int { result.ticks_stretched(i) == 0 }

  // Every treat can tempt him, and every distraction has five seconds to give.
  claim every treat: Treat { result.temptations.any(it => it.treat == treat) }
  claim every distraction: Distraction { result.novelty_left(distraction) == 5 * ticks_per_second }

  temptations = Treat.all.map(treat => match memories.first_where(it => it.treat == treat) {
    some(memory) => memory.on_waking(layout.place(treat))
    none => Temptation(treat, layout.place(treat))
  })

  Toddler { layout, temptations }
}

// The strongest comes first.
pub fn Toddler.cravings(self) -> List<Temptation> {
  @temptations.filter(it => it.is_craved()).sorted_by(it => -it.strength())
}

// What he'll wake with tomorrow. The sort is stable, so ties go by the catalog.
pub fn Toddler.memories(self) -> List<Memory> {
  // He keeps two cravings, or all if fewer, each just where he remembers it.
  claim result.size == min(@temptations.count(it => it.feeling is :craving(_)), 2)
  claim every memory in result {
    any temptation in @temptations { memory.is_of(temptation) }
  }

  claim result.size < 2 or result[0].treat != result[1].treat

  // No craving that he forgets is stronger than one that he keeps.
  claim every other in @temptations {
    result.any(it => it.treat == other.treat) or every memory in result {
      any kept in @temptations { memory.is_of(kept) and kept.strength() >= other.strength() }
    }
  }

  var kept = @cravings()
  kept.truncate(cravings_kept_overnight)
  kept.map(it => Memory { treat: it.treat, at: it.remembered_at, ticks_seen: it.ticks_seen })
}

pub fn Toddler.novelty_left(self, distraction: Distraction) -> Int {
  ticks_of_novelty - (@ticks_watched.get(distraction) else 0)
}

// While a distraction is in view and still new to him, he has eyes for nothing else.
pub fn Toddler.look(edit self, gaze: Gaze) {
  // A tick counts as seeing a treat only if it's in view, past the store's own shelves.
  claim @temptations.size == old @temptations.size
  claim every i, before in old @temptations {
    @temptations[i] == before.after_tick(@watching is none and gaze.sees(before.at, shelves))
  }

  claim @has_watched_on_from(old self, gaze)

  // Looking about doesn't interrupt a stretch.
  claim every i, before in old @temptations {
    @temptations[i].treat == before.treat and @ticks_stretched(i) == (old self).ticks_stretched(i)
  }

  @watching = Distraction.all.first_where(it => @novelty_left(it) > 0 and gaze.sees(it.at, shelves))
  if @watching is some(distraction) { @ticks_watched.get_or_insert(distraction, 0) += 1 }

  @in_view.clear()
  for edit temptation in @temptations {
    is_seen = @watching is none and gaze.sees(temptation.at, shelves)
    if is_seen { @in_view.push(temptation.treat) }
    temptation = temptation.after_tick(is_seen)
  }
}

// He's distracted just when he can see something that's still new, and only that one wears off.
pub spec fn Toddler.has_watched_on_from(self, earlier: Toddler, gaze: Gaze) -> Bool {
  every distraction: Distraction {
    novelty = earlier.novelty_left(distraction)
    is_tempting = novelty > 0 and gaze.sees(distraction.at, shelves)
    if @watching == distraction {
      is_tempting and @novelty_left(distraction) == novelty - 1
    } else {
      (not is_tempting or @watching is not none) and @novelty_left(distraction) == novelty
    }
  }
}

// His feeling for each treat moves on by one tick of seeing it or not, and then by any grasp at it.
pub spec fn Toddler.has_felt_on_from(self, earlier: Toddler, gaze: Gaze, grasp: Grasp?) -> Bool {
  every i, before in earlier.temptations {
    is_seen = @watching is none and gaze.sees(before.at, shelves)
    @temptations[i] == before.after_tick(is_seen)
      or (grasp is some(outcome)
        and @temptations[i].has_been_grasped(before.after_tick(is_seen), outcome))
  }
}

// Only an undistracted glimpse of a treat changes where he thinks it is, and that puts him right.
pub spec fn Toddler.has_remembered_on_from(self, earlier: Toddler, gaze: Gaze) -> Bool {
  every i, before in earlier.temptations {
    is_seen = @watching is none and gaze.sees(before.at, shelves)
    place = if is_seen { before.at } else { before.remembered_at }
    not @temptations[i].is_craved() or @temptations[i].remembered_at == place
  }
}

// Returns what came of it, once he has stretched toward one treat for long enough.
pub fn Toddler.reach(edit self, seat: Point) -> Grasp? {
  // Nothing gets into the cart from beyond his arm, wherever he thinks that it is.
  claim if result is some(:got(treat)) { seat.is_within(arm_length, @layout.place(treat)) }

  // He grabs or misses only what he's reaching for.
  claim if result is some(:got(treat) | :missed(treat)) {
    reach_for(old @temptations, seat) is some(chosen) and (old @temptations)[chosen].treat == treat
  }

  claim @temptations.size == old @temptations.size
  claim every i, before in old @temptations {
    @temptations[i].treat == before.treat and @temptations[i].ticks_seen == before.ticks_seen
  }

  // The stretch toward the one that he reaches for goes on, and every other starts again from
  // nothing. He grasps just when that stretch is long enough, and feels the same about the rest.
  claim every i, before in old @temptations {
    is_chosen = reach_for(old @temptations, seat) == i
    ticks = if is_chosen { (old self).ticks_stretched(i) + 1 } else { 0 }
    if ticks == ticks_to_grab {
      result is some(grasp)
        and @temptations[i].has_been_grasped(before, grasp)
        and @ticks_stretched(i) == 0
    } else {
      @temptations[i] == before
        and @ticks_stretched(i) == ticks
        and (not is_chosen or result is none)
    }
  }

  claim @has_reached_on_from(old self, seat, result)

  earlier = @stretch.take()
  chosen = try reach_for(@temptations, seat)
  ticks = if earlier is some(stretch) and stretch.toward == chosen { stretch.ticks + 1 } else { 1 }
  if ticks < ticks_to_grab {
    @stretch = Stretch { toward: chosen, ticks }
    return none
  }

  @temptations[chosen].grasp()
}

// What a tick of reaching does. Either it ends a full stretch toward the treat that he grabbed or
// missed, or it goes on the strongest craving within reach, and any other stretch is lost.
pub spec fn Toddler.has_reached_on_from(
  self,
  earlier: Toddler,
  seat: Point,
  grasp: Grasp?,
) -> Bool {
  if grasp is some(:got(treat) | :missed(treat)) {
    return @stretch is none and any i, wanted in earlier.temptations {
      wanted.treat == treat and earlier.ticks_stretched(i) + 1 == ticks_to_grab
    }
  }

  every i in 0..@temptations.size {
    is_chosen = reach_for(@temptations, seat) == i
    @ticks_stretched(i) == if is_chosen { earlier.ticks_stretched(i) + 1 } else { 0 }
  }
}

pub fn Toddler.has_had_a_good_look_at(self, treat: Treat) -> Bool {
  @temptations.any(it => it.treat == treat and it.ticks_seen >= ticks_to_crave)
}

pub spec fn Toddler.is_done_with(self, treat: Treat) -> Bool {
  every temptation in @temptations {
    temptation.treat != treat or temptation.feeling == :satisfied
  }
}

// A craving upsets him a lot while he can see it, and a little while he thinks that it's near.
pub fn Toddler.longings(self, seat: Point) -> List<Trouble> {
  if @watching is not none { return [] }

  @cravings().filter_map(craving => {
    size = if @in_view.has(craving.treat) {
      upset_in_view + craving.strength() / strength_per_upset_in_view
    } else if seat.is_within(pining_range, craving.remembered_at) {
      upset_nearby + craving.strength() / strength_per_upset_nearby
    } else {
      return none
    }

    Trouble { cause: :treat(craving.treat), size }
  })
}
