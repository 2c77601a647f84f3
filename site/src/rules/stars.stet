// How well a trip went.
import ./ticks { ticks_per_second }
import ./trip { Trip }

pub table Star | label: Str {
  finished     | "Paid for all nine things"
  calm         | "No near tantrums"
  thrifty      | "Nothing grabbed"
  quick        | "Out in under a minute"
  unseen       | "He never craved a thing"
}

pub fn stars_for(trip: Trip) -> List<Star> {
  // Only a finished trip earns stars, and it always earns one.
  claim result.is_empty() == not trip.has_paid

  Star.all.filter(star => trip.has_paid and deserves(trip, star))
}

fn deserves(trip: Trip, star: Star) -> Bool {
  match star {
    :finished => true
    :calm => trip.temper.near_tantrums.is_empty()
    :thrifty => trip.basket.all(item => item is :grocery(_))
    :quick => trip.ticks < 60 * ticks_per_second
    :unseen => trip.cravings_so_far() == 0
  }
}
