import test_tabs { BrowserTab, css, wait }
import ../player {
  do_the_shopping, drive_to, facing_south, facing_west, hold, start_trip, steer_until,
}
import ../rules/vector { Vector }

with test_tabs

fn printed(tab: BrowserTab, part: Str) -> List<Text> { tab.texts(css("[aria-label='{part}'] li")) }

test "a whole trip ends in a receipt for what's in the cart, and a saved record" {
  set_time_limit(480s)
  tab = start_trip(frames_per_second: 20)
  do_the_shopping(tab)
  purchases = printed(tab, "Purchases")
  expect purchases == [
    "Broccoli $2.49", "Apples $4.29", "Bread $3.79", "Coffee $11.99", "Pasta $1.39", "Fish $9.13",
    "Candles $2.99", "Eggs $4.19", "Peas $1.95",
  ]
  expect printed(tab, "Secretly grabbed") == ["None"] and printed(tab, "Near tantrums") == ["None"]
  expect printed(tab, "Sums") == ["Subtotal $42.21", "Treat tax 8% $0.00", "Total $42.21"]
  expect tab.count(css(".basket [data-item]")) == 9
  for line in purchases {
    expect tab.count(css(".basket [data-item={line.cut(' ').0}]")) == 1
  }

  expect tab.is_visible("Smooth operator") and tab.count(css(".earned")) == 4
  expect tab.texts(css(".stars li")).last() == "Missed: He never craved a thing"

  expect tab.is_visible("Your best yet in this mood!")
  time = tab.texts(css(".clock"))[0]
  tab.reload()
  expect tab.texts(css(".moods button"))
    == ["Just napped ★★★★ {time}", "Before lunch", "Skipped his nap"]
}

test "a meltdown prints a receipt too, and the same list can be tried again" {
  set_time_limit(120s)
  tab = start_trip(mood: "Skipped his nap", frames_per_second: 20)
  list = tab.texts(css(".shopping-list li"))
  drive_to(tab, 410.0, 700.0, facing_west)
  steer_until(tab, Vector { x: 410.0, y: 765.0 }, facing_south, () => tab.is_visible("La la la…"))
  drive_to(tab, 130.0, 760.0, facing_south)

  // Five seconds have gone. He's dizzy after 3.3 more, and his fuss then climbs by 18% a second.
  hold(tab, "e", 12s)
  expect tab.is_visible("Meltdown!") and tab.count(css(".earned")) == 0
  expect printed(tab, "Purchases") == ["None"]
  expect printed(tab, "Secretly grabbed") == ["Balloon $4.99"]
  expect printed(tab, "Sums") == ["Subtotal $4.99", "Treat tax 8% $0.40", "Total $5.39"]
  expect printed(tab, "Near tantrums") == ["One spin too many 0:11"]
  expect printed(tab, "Meltdown") == ["One spin too many 0:13"]
  expect printed(tab, "Driving") == ["Time in store 0:13", "Pirouettes 5", "Crashes 0"]

  expect not tab.is_visible("Your best yet in this mood!")
  tab.click("Same list again")
  wait(1500ms)
  expect tab.texts(css(".shopping-list li")) == list and tab.count(css(".basket *")) == 0
  expect tab.texts(css(".fuss, .clock")) == ["Fuss 2%", "0:01"]
}
