// What shows on the toddler's face, and what he says.
import ./floor_plan { Distraction }
import ./goods { Treat }
import ./trip { Trip }

pub type Expression =
  | content
  | curious
  | wanting(Treat)
  | let_down(Treat)
  | whining
  | screaming
  | delighted(Distraction)
  | dizzy
  | innocent

pub fn expression_on(trip: Trip) -> Expression {
  toddler = trip.toddler
  if trip.temper.meltdown is not none { return :screaming }
  if trip.has_paid {
    return if trip.basket.any(it => it is :treat(_)) { :innocent } else { :content }
  }

  // He says so even if he's already reaching for something else.
  if trip.recent_grasp() is some(:missed(treat))
      and not toddler.cravings().any(it => it.treat == treat) {
    return :let_down(treat)
  }

  if trip.reaching_for() is some(craving) { return :wanting(craving.treat) }
  if trip.is_dizzy() { return :dizzy }
  if toddler.watching is some(distraction) { return :delighted(distraction) }
  if toddler.longings(trip.seat()).max_by(it => it.size)?.cause is some(:treat(treat)) {
    return :wanting(treat)
  }

  if trip.recent_grasp() is some(:got(_)) { return :innocent }
  if trip.temper.is_on_the_brink { return :whining }
  is_curious =
    toddler.temptations.any(it => it.feeling is :curious(_) and toddler.in_view.has(it.treat))
  if is_curious { :curious } else { :content }
}

pub fn Expression.words(self) -> Text? {
  match self {
    :content => none
    :curious => "Ooh?"
    :wanting(treat) => "{treat.cry}!".upper_ascii()
    :let_down(treat) => "{treat.cry} all gone!"
    :whining => "Go hooome!"
    :screaming => "WAAAAAH!"
    :delighted(distraction) => "{distraction.cry}!"
    :dizzy => "Urp…"
    :innocent => "La la la…"
  }
}
