// The toddler, from one tick to the next: what he looks at, what upsets him and what he grabs.
import ./craving { Temptation, arm_length, reach_for, ticks_to_crave }
import ./floor_plan { Distraction, shelves, treat_place }
import ./geometry { Point }
import ./goods { Treat }
import ./sight { Gaze }
import ./temper { Trouble }
import ./ticks { ticks_per_second }

pub const ticks_to_grab = 36
pub const ticks_of_novelty = 5 * ticks_per_second

// When he's this close to a craving, he knows that it's there without looking.
pub const pining_range = 170

pub type Toddler {
  pub readonly temptations: List<Temptation>,
  pub readonly in_view: List<Treat> = [],
  pub readonly watching: Distraction? = none,
  ticks_watched: Map<Distraction, Int> = Map(),
  stretch: Stretch? = none,
}
  // The place that he remembers is the place where the treat really is.
  claim every temptation in @temptations { temptation.at == treat_place(temptation.treat) }

type Stretch { toward: Int, ticks: Int }

pub fn Toddler.new() -> Toddler {
  claim every temptation in result.temptations { temptation.ticks_seen == 0 }

  Toddler { temptations: Treat.all.map(treat => Temptation(treat, treat_place(treat))) }
}

// The strongest comes first.
pub fn Toddler.cravings(self) -> List<Temptation> {
  @temptations.filter(it => it.is_craved()).sorted_by(it => -it.strength())
}

pub fn Toddler.novelty_left(self, distraction: Distraction) -> Int {
  ticks_of_novelty - (@ticks_watched.get(distraction) else 0)
}

// While a distraction is in view and still new to him, he has eyes for nothing else.
pub fn Toddler.look(edit self, gaze: Gaze) {
  // A tick counts as seeing a treat only if it's in view, past the store's own shelves.
  claim @temptations.size == old @temptations.size
  claim every i, before in old @temptations {
    @temptations[i] == before.after_tick(@watching is none and gaze.sees(before.at, shelves))
  }

  @watching = Distraction.all.first_where(it => @novelty_left(it) > 0 and gaze.sees(it.at, shelves))
  if @watching is some(distraction) { @ticks_watched.get_or_insert(distraction, 0) += 1 }

  @in_view.clear()
  for edit temptation in @temptations {
    is_seen = @watching is none and gaze.sees(temptation.at, shelves)
    if is_seen { @in_view.push(temptation.treat) }
    temptation = temptation.after_tick(is_seen)
  }
}

// Returns a treat once he has stretched toward it for long enough to get it.
pub fn Toddler.reach(edit self, seat: Point) -> Treat? {
  // Nothing gets into the cart from beyond his arm.
  claim if result is some(treat) { seat.is_within(arm_length, treat_place(treat)) }

  // He grabs only what he's reaching for.
  claim if result is some(treat) {
    reach_for(old @temptations, seat) is some(chosen) and (old @temptations)[chosen].treat == treat
  }

  claim @temptations.size == old @temptations.size
  claim every i, before in old @temptations {
    @temptations[i].treat == before.treat and @temptations[i].ticks_seen == before.ticks_seen
  }

  earlier = @stretch.take()
  chosen = try reach_for(@temptations, seat)
  ticks = if earlier is some(stretch) and stretch.toward == chosen { stretch.ticks + 1 } else { 1 }
  if ticks < ticks_to_grab {
    @stretch = Stretch { toward: chosen, ticks }
    return none
  }

  @temptations[chosen].satisfy()
  @temptations[chosen].treat
}

pub fn Toddler.has_had_a_good_look_at(self, treat: Treat) -> Bool {
  @temptations.any(it => it.treat == treat and it.ticks_seen >= ticks_to_crave)
}

// A craving upsets him a lot while he can see it, and a little while he knows that it's near.
pub fn Toddler.longings(self, seat: Point) -> List<Trouble> {
  if @watching is not none { return [] }

  @cravings().filter_map(craving => {
    if @in_view.has(craving.treat) {
      Trouble { cause: :treat(craving.treat), size: 30 + craving.strength() / 16 }
    } else if seat.is_within(pining_range, craving.at) {
      Trouble { cause: :treat(craving.treat), size: 12 + craving.strength() / 40 }
    } else {
      none
    }
  })
}
