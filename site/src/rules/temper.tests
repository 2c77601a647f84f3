fn pass(edit temper: Temper, ticks: Int, is_distracted: Bool = false) {
  for tick in 0..ticks { temper.endure([], is_distracted, tick) }
}

fn upset_by(edit temper: Temper, cause: Cause, size: Size, tick: Int) {
  temper.endure([Trouble { cause: :dizziness, size: 1 }, Trouble { cause, size }], false, tick)
}

test "boredom alone ends in a near tantrum and then a meltdown" {
  var temper = Temper(:overtired)
  pass(edit temper, 70 * ticks_per_second)
  expect temper.near_tantrums.map(it => it.cause) == [:boredom] and temper.meltdown is none
  pass(edit temper, 5 * ticks_per_second)
  expect temper.meltdown?.cause == :boredom and temper.percent() == 100
}

test "a near tantrum is blamed on the worst trouble, and counts once until he has recovered" {
  var temper = Temper(:rested)
  upset_by(edit temper, :treat(:donut), 70_000, 7)
  pass(edit temper, 60)
  expect temper.percent() == 66
  upset_by(edit temper, :crash, 6000, 8)
  expect temper.near_tantrums == [Outburst { cause: :treat(:donut), tick: 7 }]

  pass(edit temper, 400)
  upset_by(edit temper, :crash, 30_000, 9)
  expect temper.near_tantrums.map(it => it.cause) == [:treat(:donut), :crash]
}

test "a second of distraction undoes ten seconds of boredom" {
  var temper = Temper(:rested)
  pass(edit temper, 1200)
  expect temper.fuss() == 8400
  pass(edit temper, 60, is_distracted: true)
  expect temper.fuss() == 4200
  pass(edit temper, 600, is_distracted: true)
  expect temper.fuss() == 0
}

test "each mood has its own patience, and its own touchiness" {
  (mood, seconds, upset) =
    each((Mood.rested, 238, 1001), (Mood.hungry, 138, 2002), (Mood.overtired, 72, 4004))
  var bored = Temper(mood), jolted = Temper(mood)
  pass(edit bored, seconds * ticks_per_second)
  expect bored.meltdown is none
  pass(edit bored, ticks_per_second)
  expect bored.meltdown is not none

  upset_by(edit jolted, :crash, 1000, 0)
  expect jolted.upset == upset
}

test "an upset passes faster with a distraction, and not at all while something troubles him" {
  var temper = Temper(:rested)
  upset_by(edit temper, :crash, 4999, 0)
  upset_by(edit temper, :crash, 4999, 1)
  expect temper.upset == 10_000
  pass(edit temper, 10)
  expect temper.upset == 9300
  pass(edit temper, 10, is_distracted: true)
  expect temper.upset == 6000
}
