import test_tabs { css, open_tab }
import ./player { hold }

// A browser throws an error for a slide to no pitch at all, which would freeze the trip.
test "every cue has tones, and each is audible and outlasts its fade-in" {
  cue = each(Cue.all)
  expect not tones(cue).is_empty()
  for tone in tones(cue) {
    expect 20.0 < tone.from < 20_000.0 and 20.0 < tone.to < 20_000.0
    expect tone.delay >= 0.0 and tone.length > 0.02
  }
}

test "sound starts on, a crash can be played, and muting is remembered" with test_tabs {
  set_time_limit(120s)
  tab = open_tab("/")
  tab.set_frame_rate(10)
  tab.click("Start shopping")
  hold(tab, "left", 2500ms)
  expect tab.texts(css(".fuss, .clock")) == ["Fuss 1%", "0:02"]
  expect tab.attribute("Mute", "aria-pressed") == "false"
  tab.click("Mute")
  tab.reload()
  tab.click("Start shopping")
  expect tab.attribute("Mute", "aria-pressed") == "true"
}
