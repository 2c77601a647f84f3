import ../rules/craving { Memory }
import ../rules/geometry { Point }

test "a treat's ring is half full halfway to a craving, and gives way to it when it fills" {
  var cookie = Temptation(:cookie, Point { x: 10, y: 20 })
  for _ in 0..21 { cookie = cookie.after_tick(true) }
  halfway = TreatDisplay.html(cookie).into_text()
  expect halfway.contains(`pathLength="252"`) and halfway.contains(`stroke-dasharray="126 252"`)
  expect halfway.contains("translate(10 20)") and not halfway.contains("craved")

  for _ in 0..21 { cookie = cookie.after_tick(true) }
  full = TreatDisplay.html(cookie).into_text()
  expect full.contains("craved") and not full.contains("stroke-dasharray")
}

test "each green circle is drawn just where its grocery can be picked" {
  zones = PickingZones.html([:milk, :peas]).into_text()
  expect zones.contains(`cx="1440" cy="66" r="72"`) and zones.contains(`cx="1534" cy="540" r="72"`)
}

test "ghosts that share a spot with a treat, or with each other, step aside" {
  spot = Point { x: 10, y: 20 }
  duck = Memory { treat: :duck, at: spot, ticks_seen: 42 }.on_waking(Point { x: 500, y: 20 })
  soda = Memory { treat: :soda, at: spot, ticks_seen: 42 }.on_waking(Point { x: 900, y: 20 })
  alone = Ghosts.html([duck]).into_text()
  expect alone.contains("translate(10 20)") and not alone.contains("-30)")

  crowded = Ghosts.html([duck, soda, Temptation(:cookie, spot)]).into_text()
  expect crowded.contains("translate(30 -30)") and crowded.contains("translate(-30 -30)")
  expect not crowded.contains("Cookie")
}
