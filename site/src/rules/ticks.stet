// The game's time is counted in ticks, so that it plays the same on every screen.

pub const ticks_per_second = 60

pub fn clock(ticks: Int) -> Text {
  seconds = ticks / ticks_per_second
  "{seconds / 60}:{(seconds % 60).zero_pad(2)}"
}

expect clock(59) == "0:00" and clock(3900) == "1:05"
