// The page as a whole.
import test_tabs
import ./helpers { start }

with test_tabs

test "clicking about at random breaks nothing" {
  set_time_limit(120s)
  start("Gala Night", frame_rate: 4).run_random_steps(40)
}
