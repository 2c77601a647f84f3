import test_tabs { css, wait }
import ./player { start_trip }

with test_tabs

test "on a slow screen, the game slows down rather than skipping ahead" {
  tab = start_trip(frames_per_second: 2)
  wait(13s)
  expect tab.texts(css(".clock")) == ["0:02"]
}
