// The best week so far, as the welcome screen and the statement both show it.
import ../rules/ticks { clock, ticks_per_second }
import ../saves

pub view BestWeekNote() {
  best = saves.best_week else return

  <p class="best-week">
    "Best week: {best.stars} stars in {clock(best.seconds * ticks_per_second)}"
  </p>
}
