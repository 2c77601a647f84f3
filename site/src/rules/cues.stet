// The moments in a trip that make a sound. A grab makes none, since it's a secret.
import ./trip { Trip }

pub type Cue = picked | craved | distracted | crashed | whimpered | screamed | paid

pub fn cues_between(before: Trip, after: Trip) -> List<Cue> {
  Cue.all.filter(cue => tally(after, cue) > tally(before, cue))
}

fn tally(trip: Trip, cue: Cue) -> Int {
  match cue {
    :picked => trip.basket.count(it => it is :grocery(_))
    :craved => trip.cravings_so_far()
    :distracted => Int(trip.toddler.watching is not none)
    :crashed => trip.crashes
    :whimpered => trip.temper.near_tantrums.size
    :screamed => Int(trip.temper.meltdown is not none)
    :paid => Int(trip.has_paid)
  }
}
