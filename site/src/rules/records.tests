test "stars count before time, and each mood has its own record" {
  var records = Records {}
  expect records.offer(Record { mood: :rested, stars: 3, ticks: 500 })
  expect not records.offer(Record { mood: :rested, stars: 2, ticks: 100 })
  expect not records.offer(Record { mood: :rested, stars: 3, ticks: 500 })
  expect records.offer(Record { mood: :rested, stars: 3, ticks: 499 })
  expect records.offer(Record { mood: :rested, stars: 4, ticks: 900 })
  expect records.offer(Record { mood: :hungry, stars: 1, ticks: 999 })
  expect records.best(:rested) == Record { mood: :rested, stars: 4, ticks: 900 }
  expect records.best(:overtired) is none
}
