// The week's accounts, and the best week so far.
import json { Json }
import ./goods { Usd }
import ./receipt { ring_up }
import ./ticks { ticks_per_second }
import ./week { Day }

const treat_money: Usd = 10.00

// Time is in whole seconds, as on a receipt, so that the printed times add up to the printed sum.
pub data Figures { stars: Int, seconds: Int, treats: Usd, total: Usd }

pub type Statement {
  pub readonly rows: List<Figures>,
  pub readonly sums: Figures,
  pub readonly money_left: Usd,
}
  // Each column adds up, and the treats come out of $10.00.
  claim @sums.stars == @rows.sum(it => it.stars) and @sums.seconds == @rows.sum(it => it.seconds)
  claim @sums.treats.units == @rows.sum(it => it.treats.units)
  claim @sums.total.units == @rows.sum(it => it.total.units)
  claim @money_left.units == 1000 - @sums.treats.units

pub fn Statement.new(days: [Day]) -> Statement {
  // Each day has one row, which matches its receipt to the cent.
  claim result.rows.size == days.size
  claim every i, day in days {
    result.rows[i].stars == day.stars
      and result.rows[i].seconds == day.ticks / 60
      and result.rows[i].treats == ring_up(day.basket, day.prices).treats_with_tax()
      and result.rows[i].total == ring_up(day.basket, day.prices).total
  }

  rows = days.map(figures_for)
  sums = Figures {
    stars: rows.sum(it => it.stars),
    seconds: rows.sum(it => it.seconds),
    treats: Usd.units(rows.sum(it => it.treats.units)),
    total: Usd.units(rows.sum(it => it.total.units)),
  }

  Statement { rows, sums, money_left: treat_money - sums.treats }
}

fn figures_for(day: Day) -> Figures {
  receipt = ring_up(day.basket, day.prices)
  Figures {
    stars: day.stars,
    seconds: day.ticks / ticks_per_second,
    treats: receipt.treats_with_tax(),
    total: receipt.total,
  }
}

pub fn balance(money_left: Usd) -> Text {
  if money_left < 0.00 { "${money_left.abs()} overspent" } else { "${money_left} left" }
}

pub data Score { stars: Int, seconds: Size } where 5 <= stars <= 25

// A higher rank is better. Stars come first, and the time is negated since less of it is better.
fn Score.rank(self) -> (Int, Int) { (@stars, -@seconds) }

// A trip earns stars just when it's paid for.
pub fn Statement.score(self) -> Score? {
  if @rows.size != 5 or @rows.any(it => it.stars == 0) or @money_left < 0.00 { return none }
  Score { stars: @sums.stars, seconds: @sums.seconds }
}

pub data BestWeek { score: Score? = none }
pub BestWeek is Json

// Keeps a week that counts, if it has more stars than the best, or as many in less time.
pub fn BestWeek.offer(edit self, statement: Statement) {
  spec counts = statement.rows.size == 5
    and statement.sums.treats.units <= 1000
    and every row in statement.rows { row.stars != 0 }
  spec sums = statement.sums
  spec is_better = match old @score {
    none => true
    some(best) =>
      sums.stars > best.stars or (sums.stars == best.stars and sums.seconds < best.seconds)
  }

  claim if counts and is_better {
    @score is some(kept) and kept.stars == sums.stars and kept.seconds == sums.seconds
  } else {
    identical(self, old self)
  }

  offered = statement.score() else return
  if @score is some(best) and offered.rank() <= best.rank() { return }
  @score = offered
}
