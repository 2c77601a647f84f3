const eastward = Gaze { eye: Point { x: 100, y: 100 }, ahead: Point { x: 200, y: 100 } }

fn sees(x: Int, y: Int, shelves: [Area] = []) -> Bool { eastward.sees(Point { x, y }, shelves) }

test "he sees a quarter circle in front of him" {
  expect sees(150, 150) and sees(150, 50) and sees(440, 100)
  expect not sees(150, 151) and not sees(150, 49) and not sees(441, 100)
  expect not sees(90, 100)
}

test "a shelf hides what's behind it, but not what's in front of it or past its end" {
  shelves = [Area { left: 200, top: 80, right: 220, bottom: 120 }]
  expect not sees(300, 100, shelves: shelves)
  expect sees(199, 100, shelves: shelves) and sees(300, 141, shelves: shelves)
}
