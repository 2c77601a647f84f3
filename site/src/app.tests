import test_tabs
import ./player { start_trip }

with test_tabs

test "random clicks and keys don't break the page" {
  set_time_limit(120s)
  start_trip(frames_per_second: 4).run_random_steps(25)
}
