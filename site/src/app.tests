// The page as a whole.
import test_tabs { becomes_true, wait }
import ./helpers { notes_in, start, tear_the_costume }

with test_tabs

test "README.md's first show goes as it says, for quick hands and for slow ones" {
  set_time_limit(120s)
  delay = each(0s, 1500ms)
  tab = start("Dress Rehearsal", frame_rate: 4)
  wait(delay)
  tab.key_down("up")
  expect becomes_true(5s, () => tab.is_visible("Applause for the trot!"))
  wait(delay)
  tab.key_up("up")
  tear_the_costume(tab)
  expect notes_in(tab)[0] == "0:00 trot danced, 82% in step"
}

test "clicking about at random breaks nothing" {
  set_time_limit(120s)
  start("Gala Night", frame_rate: 4).run_random_steps(40)
}
