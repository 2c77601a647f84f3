// How close the toddler is to screaming. His fuss is his boredom, which builds all trip, plus his
// upset, which comes and goes.
import ./goods { Treat }
import ./ticks { ticks_per_second }

pub const meltdown_fuss = 100_000
pub const near_tantrum_fuss = 70_000

// He has to calm down this far before another near tantrum counts, so that one isn't counted twice.
const recovered_fuss = 50_000

// These are amounts for each tick.
const brooding = 2
const calming = 70
const calming_when_distracted = 330
const fun_of_distraction = 70

pub table Mood | label: Str        | seconds_of_patience: Int | touchiness: Int {
  rested       | "Just napped"     | 240                      | 1
  hungry       | "Before lunch"    | 140                      | 2
  overtired    | "Skipped his nap" | 75                       | 4
}

pub type Cause = treat(Treat) | gone(Treat) | crash | dizziness | boredom

pub data Trouble { cause: Cause, size: Size }
pub data Outburst { cause: Cause, tick: Int }

pub type Temper {
  pub readonly mood: Mood,
  pub readonly boredom: Int = 0,
  pub readonly upset: Int = 0,
  pub readonly is_on_the_brink: Bool = false,
  pub readonly near_tantrums: List<Outburst> = [],
  pub readonly meltdown: Outburst? = none,
}
  claim @boredom >= 0 and @upset >= 0
  claim if @is_on_the_brink { not @near_tantrums.is_empty() }

pub fn Temper.new(mood: Mood) -> Temper { Temper { mood } }

pub fn Temper.fuss(self) -> Int { min(@boredom + @upset, meltdown_fuss) }

pub fn Temper.percent(self) -> Int {
  // The claims about tantrums all rest on this one, so it uses no helper and no constant.
  claim result == min((@boredom + @upset) / 1000, 100)

  @fuss() * 100 / meltdown_fuss
}

pub fn Temper.soothe(edit self) {
  claim identical(self, Temper { ..old self, upset: 0 })

  @upset = 0
}

// However far away they are, the things that he remembers wear his patience down.
pub fn Temper.brood(edit self, cravings: Size) {
  @boredom += cravings * brooding * @mood.touchiness
}

pub fn Temper.endure(edit self, troubles: [Trouble], is_distracted: Bool, tick: Int) {
  // A distraction buys time.
  claim if is_distracted and troubles.is_empty() and old @boredom > 0 { @boredom < old @boredom }
  claim if is_distracted and troubles.is_empty() { @fuss() <= old @fuss() }

  // He's on the brink from when his fuss reaches 70% until it's below 50%.
  claim @is_on_the_brink == (@percent() >= 70 or (old @is_on_the_brink and @percent() >= 50))

  // Each time that he comes to the brink is one near tantrum, and none is ever struck off.
  claim if @is_on_the_brink and not old @is_on_the_brink {
    @near_tantrums.last() is some(latest)
      and latest.tick == tick
      and @near_tantrums == old @near_tantrums + [latest]
  } else {
    @near_tantrums == old @near_tantrums
  }

  // He melts down when the meter shows 100%, and never before.
  claim if old @meltdown is none { (@meltdown is not none) == (@percent() == 100) }

  if is_distracted {
    @boredom = max(@boredom - fun_of_distraction, 0)
    @upset = max(@upset - calming_when_distracted, 0)
  } else {
    @boredom += meltdown_fuss.ceil_div(@mood.seconds_of_patience * ticks_per_second)
    if troubles.is_empty() { @upset = max(@upset - calming, 0) }
  }

  @upset += troubles.sum(it => it.size) * @mood.touchiness
  @keep_score(Outburst { cause: troubles.max_by(it => it.size)?.cause else :boredom, tick })
}

fn Temper.keep_score(edit self, outburst: Outburst) {
  if @fuss() < recovered_fuss { @is_on_the_brink = false }
  if @fuss() >= near_tantrum_fuss and not @is_on_the_brink {
    @is_on_the_brink = true
    @near_tantrums.push(outburst)
  }

  if @fuss() == meltdown_fuss and @meltdown is none { @meltdown = outburst }
}
