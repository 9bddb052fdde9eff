// Tests of the whole page. Those of one part of it are beside that part.
import test_tabs
import ./driving { open_telling }

with test_tabs

test "random play never breaks the page" {
  set_time_limit(3m)
  tab = open_telling("crocodile")
  tab.run_random_steps(80)
}
