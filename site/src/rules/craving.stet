// How a treat that the toddler sees becomes one that he wants, and which one he reaches for.
import ./geometry { Point }
import ./goods { Treat }
import ./ticks { ticks_per_second }

// A craving takes 0.7 seconds of looking.
pub const ticks_to_crave = 42
claim ticks_to_crave * 10 == ticks_per_second * 7

pub const arm_length = 78

// A look adds this much interest on each tick, and looking away takes off just one, so glimpses add
// up unless they're far apart.
const interest_per_look = 6
pub const full_interest = ticks_to_crave * interest_per_look

const faintest_craving = 100
const new_craving = 400
pub const strongest_craving = 1000

// A look adds this much to a craving's strength on each tick, and looking away takes off just one.
const strength_per_look = 6

pub type Feeling = curious(interest: Int) | craving(strength: Int) | satisfied

// A craving that he takes to bed: where he last saw the treat, and for how long in all.
pub data Memory { treat: Treat, at: Point, ticks_seen: Int } where ticks_seen >= ticks_to_crave

// One treat, where it's displayed, where he thinks it is, and how he feels about it.
pub type Temptation {
  pub readonly treat: Treat,
  pub readonly at: Point,
  pub readonly remembered_at: Point,
  pub readonly feeling: Feeling,
  pub readonly ticks_seen: Int,
}
  // He craves, and so can grab, only what he has seen for long enough.
  claim @feeling is :curious(_) or @ticks_seen >= ticks_to_crave
  claim if @feeling is :curious(interest) { 0 <= interest <= @ticks_seen * interest_per_look }
  claim if @feeling is :curious(interest) { interest < full_interest }
  claim if @feeling is :craving(strength) { faintest_craving <= strength <= strongest_craving }
  // He can be wrong only about where a craving is.
  claim @feeling is :craving(_) or @remembered_at == @at

pub fn Temptation.new(treat: Treat, at: Point) -> Temptation {
  claim result.ticks_seen == 0 and result.treat == treat and result.at == at

  Temptation { treat, at, remembered_at: at, feeling: :curious(0), ticks_seen: 0 }
}

// `at` is where the treat stands this morning.
pub fn Memory.on_waking(self, at: Point) -> Temptation {
  Temptation {
    treat: @treat,
    at,
    remembered_at: @at,
    feeling: :craving(new_craving),
    ticks_seen: @ticks_seen,
  }
}

// He craves just what he went to bed with, and where he left it. Everything else is new to him.
pub spec fn Temptation.has_just_woken_with(self, memories: [Memory]) -> Bool {
  if every memory in memories { memory.treat != @treat } {
    return @feeling == :curious(0) and @ticks_seen == 0
  }

  @feeling == :craving(new_craving) and any memory in memories { memory.is_of(self) }
}

pub spec fn Memory.is_of(self, temptation: Temptation) -> Bool {
  temptation.feeling is :craving(_)
    and @treat == temptation.treat
    and @at == temptation.remembered_at
    and @ticks_seen == temptation.ticks_seen
}

pub fn Temptation.is_misremembered(self) -> Bool { @remembered_at != @at }

pub fn Temptation.is_craved(self) -> Bool { @feeling is :craving(_) }

pub fn Temptation.strength(self) -> Int {
  if @feeling is :craving(strength) { strength } else { 0 }
}

pub spec fn Temptation.is_no_keener_than(self, earlier: Temptation) -> Bool {
  @ticks_seen == earlier.ticks_seen and @strength() <= earlier.strength()
}

pub fn Temptation.after_tick(self, is_seen: Bool) -> Temptation {
  claim result.ticks_seen == @ticks_seen + (if is_seen { 1 } else { 0 })

  // Out of sight, a craving never starts or grows.
  claim is_seen or result.strength() <= @strength()

  // In sight, a craving never weakens.
  claim not is_seen or result.strength() >= @strength()

  // His interest builds six times as fast as it fades, and becomes a craving just when it's full.
  claim if @feeling is :curious(interest) {
    later = if is_seen { interest + 6 } else { max(interest - 1, 0) }
    if later >= ticks_to_crave * 6 {
      result.feeling is :craving(_)
    } else {
      result.feeling is :curious(now) and now == later
    }
  }

  // Only a grab satisfies him, and then he doesn't want that treat again.
  claim (result.feeling == :satisfied) == (@feeling == :satisfied)

  // He never forgets a craving, and remembers it where he last saw it.
  claim if @is_craved() { result.is_craved() }
  claim result.remembered_at == if is_seen { @at } else { @remembered_at }
  claim result.treat == @treat and result.at == @at

  feeling: Feeling = match @feeling {
    :curious(interest) if not is_seen => :curious(max(interest - 1, 0))
    :curious(interest) if interest + interest_per_look >= full_interest => :craving(new_craving)
    :curious(interest) => :curious(interest + interest_per_look)
    :craving(strength) if is_seen => :craving(min(strength + strength_per_look, strongest_craving))
    :craving(strength) => :craving(max(strength - 1, faintest_craving))
    :satisfied => :satisfied
  }

  if not is_seen { return Temptation { ..self, feeling } }
  Temptation { ..self, feeling, remembered_at: @at, ticks_seen: @ticks_seen + 1 }
}

// What comes of a full stretch.
pub type Grasp = got(Treat) | missed(Treat)

// His hand closes on the place that he remembers, which ends the craving either way.
pub fn Temptation.grasp(edit self) -> Grasp {
  proved require @is_craved()
  claim @has_been_grasped(old self, result)

  if @is_misremembered() {
    self = Temptation { ..self, remembered_at: @at, feeling: :curious(0) }
    return :missed(@treat)
  }

  @feeling = :satisfied
  :got(@treat)
}

// He gets it just if it's where he remembers. If it isn't, his interest starts again from nothing.
pub spec fn Temptation.has_been_grasped(self, earlier: Temptation, grasp: Grasp) -> Bool {
  (@treat, @at, @ticks_seen) == (earlier.treat, earlier.at, earlier.ticks_seen)
    and if earlier.remembered_at == earlier.at {
      grasp == :got(@treat) and @feeling == :satisfied
    } else {
      grasp == :missed(@treat) and @feeling == :curious(0)
    }
}

// He goes by his memory, so it doesn't matter which way he's facing.
pub fn Temptation.is_craved_within_reach(self, seat: Point) -> Bool {
  // The claims about reaching all rest on this one, so it uses no helper and no constant.
  spec across = @remembered_at.x - seat.x
  spec down = @remembered_at.y - seat.y
  claim result == (@feeling is :craving(_) and across * across + down * down <= 78 * 78)

  @is_craved() and seat.is_within(arm_length, @remembered_at)
}

// The position of the temptation that he reaches for. Of two that are equally strong, it's the
// first.
pub fn reach_for(temptations: [Temptation], seat: Point) -> Int? {
  claim (result is none) == not temptations.any(it => it.is_craved_within_reach(seat))
  claim if result is some(chosen) {
    0 <= chosen < temptations.size
      and temptations[chosen].is_craved_within_reach(seat)
      and every other in temptations {
        if other.is_craved_within_reach(seat) { other.strength() <= temptations[chosen].strength() }
      }
  }

  // He never reaches for something that he hasn't had a good look at.
  claim if result is some(chosen) { temptations[chosen].ticks_seen >= ticks_to_crave }

  var chosen: Int? = none
  for i, temptation in temptations {
    if not temptation.is_craved_within_reach(seat) { continue }
    if chosen is some(best) and temptations[best].strength() >= temptation.strength() { continue }
    chosen = i
  }

  chosen
}
