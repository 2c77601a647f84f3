// A browser throws an error for a slide to no pitch at all, which would freeze the trip.
test "every cue has tones, and each is audible and outlasts its fade-in" {
  cue = each(Cue.all)
  expect not tones(cue).is_empty()
  for tone in tones(cue) {
    expect 20.0 < tone.from < 20_000.0 and 20.0 < tone.to < 20_000.0
    expect tone.delay >= 0.0 and tone.length > 0.02
  }
}
