import ./autopilot { shop_with_a_second_try }
import ./goods { Treat }
import ./headings { facing_west }
import ./trip { fetch, park }
import ./week { Week, ended_day, finish, start_day }

test "each day's tax is rounded by itself, and the treat money can be overspent" {
  days = [
    ended_day(3, 40, treats: [:donut, :lollipop]),
    ended_day(2, 61, treats: [:donut]),
    ended_day(0, 9, treats: [:dinosaur]),
    ended_day(4, 30),
    ended_day(5, 35),
  ]
  expect List.filled_by(6, count => balance(Statement(days[..count]).money_left)) == [
    "$10.00 left", "$7.65 left", "$6.26 left", "$7.77 overspent", "$7.77 overspent",
    "$7.77 overspent",
  ]

  statement = Statement(days)
  expect statement.rows.map(it => "{it.treats}") == ["2.35", "1.39", "14.03", "0.00", "0.00"]
  expect statement.rows.map(it => "{it.total}") == ["5.94", "4.98", "17.62", "3.59", "3.59"]
  expect statement.sums == Figures { stars: 14, seconds: 175, treats: 17.77, total: 35.72 }
}

// At one a day, these cost $10.00 with their tax, and a cent more.
const all_the_money: List<Treat> = [:cookie, :cookie, :gummy_bear, :soda]
const a_cent_too_much: List<Treat> = [:donut, :gummy_bear, :ice_cream]

fn week_of(stars: [Int], seconds_each: Size, treats: [Treat] = []) -> Statement {
  Statement(
    List.filled_by(
      stars.size,
      i => ended_day(
        stars[i],
        seconds_each,
        treats: if i < treats.size { [treats[i]] } else { [] },
      ),
    )
  )
}

test "the best week has the most stars, then the least time, five paid trips and no overspending" {
  var best = BestWeek {}
  best.offer(week_of([4, 4, 4, 3, 3], 38))
  for worse in [
    week_of([4, 4, 4, 4, 4], 30, treats: a_cent_too_much),
    week_of([5, 5, 0, 5, 4], 30),
    week_of([3, 3, 4, 4, 4], 38),
    week_of([3, 3, 3, 4, 4], 30),
    week_of([5, 5, 5, 5], 30),
  ] {
    best.offer(worse)
    expect best.score == Score { stars: 18, seconds: 190 }
  }

  quicker = week_of([4, 4, 4, 3, 3], 37, treats: all_the_money)
  best.offer(quicker)
  expect balance(quicker.money_left) == "$0.00 left"
  expect best.score == Score { stars: 18, seconds: 185 }
  best.offer(week_of([4, 4, 4, 4, 3], 100))
  expect best.score == Score { stars: 19, seconds: 500 }
}

test "a cent is enough to overspend" {
  expect balance(week_of([1, 1, 1, 1, 1], 30, treats: a_cent_too_much).money_left)
    == "$0.01 overspent"
}

test "the sale lets a week be the best, though the usual prices would have overspent it" {
  var week = Week(0), left = List<Text>()
  grabs: List<Treat?> = [:balloon, none, none, :cupcake, :duck]
  for grab in grabs {
    var trip = start_day(week)
    if grab is some(treat) { fetch(edit trip, :treat(treat)) }
    park(edit trip, 130.0, 690.0, facing_west)
    shop_with_a_second_try(edit trip)
    finish(edit week, trip)
    left.push("{Statement(week.days).money_left}")
  }

  expect left == ["4.61", "4.61", "4.61", "2.83", "0.72"]
  var best = BestWeek {}
  without_sale = Statement(week.days.map(it => Day { ..it, prices: :usual }))
  best.offer(without_sale)
  expect balance(without_sale.money_left) == "$1.87 overspent" and best.score is none
  best.offer(Statement(week.days))
  expect best.score is not none
}
