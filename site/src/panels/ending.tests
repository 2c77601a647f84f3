import test_tabs { becomes_true, css, wait }
import ../measure { screen_sizes }
import ../player {
  do_the_shopping, drive_to, hold, printed, spin_to_meltdown, spin_until, start_on_phone,
  start_trip, steer_until,
}
import ../rules/headings { facing_south, facing_west }
import ../rules/vector { Vector }

with test_tabs

test "the verdict goes by the stars" {
  expect [0, 1, 2, 3, 4, 5].map(stars => "{verdict(stars)}") == [
    "Meltdown!", "You got out alive", "You got out alive", "A decent outing", "Smooth operator",
    "He never knew",
  ]
}

test "a whole trip ends in a receipt for what's in the cart, and a saved record" {
  set_time_limit(480s)
  tab = start_trip(frames_per_second: 20)
  do_the_shopping(tab)
  purchases = printed(tab, "Purchases")
  expect purchases == [
    "Broccoli $2.49", "Apples $4.29", "Bread $3.79", "Coffee $11.99", "Pasta $1.39", "Fish $9.13",
    "Candles $2.99", "Eggs $4.19", "Peas $1.95",
  ]
  expect printed(tab, "Secretly grabbed") == ["None"] and printed(tab, "Near tantrums") == ["None"]
  expect printed(tab, "Sums") == ["Subtotal $42.21", "Treat tax 8% $0.00", "Total $42.21"]
  expect tab.texts(css(".total")) == ["Total $42.21"]
  expect tab.count(css(".basket [data-item]")) == 9
  for line in purchases {
    expect tab.count(css(".basket [data-item={line.cut(' ').0}]")) == 1
  }

  expect tab.is_visible("Smooth operator") and tab.count(css(".earned")) == 4
  expect tab.texts(css(".stars li")).last() == "Missed: He never craved a thing"

  expect tab.is_visible("Your best yet in this mood!")
  time = tab.texts(css(".clock"))[0]
  tab.reload()
  expect tab.texts(css(".moods button"))
    == ["Just napped ★★★★ {time}", "Before lunch", "Skipped his nap"]
}

test "a meltdown prints a receipt too, and the same list can be tried again" {
  set_time_limit(120s)
  tab = start_trip(mood: "Skipped his nap", frames_per_second: 20)
  list = tab.texts(css(".shopping-list li"))
  drive_to(tab, 410.0, 700.0, facing_west)
  steer_until(tab, Vector { x: 410.0, y: 765.0 }, facing_south, () => tab.is_visible("La la la…"))
  drive_to(tab, 130.0, 760.0, facing_south)

  // Five seconds have gone. He's dizzy after 3.3 more, and his fuss then climbs by 18% a second.
  hold(tab, "e", 12s)
  expect tab.is_visible("Meltdown!") and tab.count(css(".earned")) == 0
  expect printed(tab, "Purchases") == ["None"]
  expect printed(tab, "Secretly grabbed") == ["Balloon $4.99"]
  expect printed(tab, "Sums") == ["Subtotal $4.99", "Treat tax 8% $0.40", "Total $5.39"]
  expect tab.texts(css(".total")) == ["Total $5.39"]
  expect printed(tab, "Near tantrums") == ["One spin too many 0:11"]
  expect printed(tab, "Meltdown") == ["One spin too many 0:13"]
  expect printed(tab, "Driving") == ["Time in store 0:13", "Pirouettes 5", "Crashes 0"]

  expect not tab.is_visible("Your best yet in this mood!")
  tab.click("Same list again")
  wait(1500ms)
  expect tab.texts(css(".shopping-list li")) == list and tab.count(css(".basket *")) == 0
  expect tab.texts(css(".fuss, .clock")) == ["Fuss 2%", "0:01"]
}

test "a trip with two grabs and two near tantrums has them all on its receipt" {
  set_time_limit(480s)
  tab = start_trip(mood: "Before lunch", frames_per_second: 20)
  for (x, count) in [(410.0, 1), (780.0, 2)] {
    drive_to(tab, x, 700.0, facing_west)
    steer_until(tab, Vector { x, y: 700.0 }, facing_south, () => tab.count(css(".craved")) == count)
  }

  // The strongest comes first, and he had a long look at the balloon as the cart left it.
  expect tab.texts(css(".craving")) == ["Balloon", "Soda"] and tab.count(css(".memory")) == 2
  wait(2s)
  expect tab.texts(css(".craving")) == ["Soda", "Balloon"]
  for (x, count) in [(780.0, 1), (410.0, 0)] {
    steer_until(tab, Vector { x, y: 770.0 }, facing_south, () => tab.count(css(".craved")) == count)
  }

  steer_until(tab, Vector { x: 360.0, y: 560.0 }, facing_west, () => tab.count(css("del")) == 1)
  drive_to(tab, 360.0, 720.0, facing_west)
  drive_to(tab, 170.0, 760.0, facing_west)
  tab.set_frame_rate(10)
  spin_until(tab, () => tab.count(css(".alarmed")) == 1)
  expect becomes_true(30s, () => tab.count(css(".alarmed")) == 0)
  spin_to_meltdown(tab)

  expect printed(tab, "Purchases") == ["Apples $4.29"]
  expect printed(tab, "Secretly grabbed") == ["Soda $1.79", "Balloon $4.99"]
  expect printed(tab, "Sums") == ["Subtotal $11.07", "Treat tax 8% $0.54", "Total $11.61"]
  expect printed(tab, "Near tantrums").map(it => it.cut_last(' ').0)
    == ["One spin too many", "One spin too many"]
  for picture in [".basket", ".haul"] {
    expect tab.count(css("{picture} [data-item]")) == 3
    for name in ["Apples", "Soda", "Balloon"] {
      expect tab.count(css("{picture} [data-item={name}]")) == 1
    }
  }

  expect tab.count(css(".smuggled")) == 2
  tab.click("New trip")
  expect tab.is_visible("Start shopping") and tab.count(css(".basket *")) == 0
}

test "a record is saved for the mood that was played, and leaves the others alone" {
  set_time_limit(480s)
  tab = start_trip(mood: "Before lunch", frames_per_second: 20)
  tab.store(:local, "candy-aisle-records", `{"bests":[{"mood":"rested","stars":5,"ticks":600}]}`)
  do_the_shopping(tab)
  expect tab.is_visible("Your best yet in this mood!")
  best = "{"★".repeat(tab.count(css(".earned")))} {tab.texts(css(".clock"))[0]}"

  // A meltdown afterward is no record, and doesn't cost that one.
  tab.click("Same list again")
  spin_to_meltdown(tab)
  expect not tab.is_visible("Your best yet in this mood!")
  tab.reload()
  expect tab.texts(css(".moods button"))
    == ["Just napped ★★★★★ 0:10", "Before lunch {best}", "Skipped his nap"]
}

test "on any screen, the total shows without scrolling" {
  set_time_limit(120s)
  tab = start_on_phone()

  // A dialog may scroll as it opens, so this opens it on the smallest screen, held each way.
  smallest = each((320, 568), (568, 320))
  tab.resize(smallest.0, smallest.1)
  spin_to_meltdown(tab)
  for (width, height) in [smallest] + screen_sizes() {
    tab.resize(width, height)
    total = tab.bounding_box(css(".total"))
    expect total.height > 0.0 and 0.0 <= total.y <= F64(height) - total.height
  }
}
