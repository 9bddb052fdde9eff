// Tests of the whole page. Those of one part of it are beside that part.
import test_tabs { css, open_tab, wait }
import ./driving { open_telling }

with test_tabs

test "the example in README.md plays as it's written, on a laptop and on a phone" {
  is_narrow = each(false, true)
  tab = open_tab("/")
  tab.resize(if is_narrow { 390 } else { 1366 }, 800)
  tab.click(css(".tellings a", showing: "A Length of Rope"))
  wait(1s)
  tab.click("Cut out: Let us settle this at the ford.")
  tab.click("Cut out: I could lift you with the tip of my trunk.")
  expect tab.count(css(".to-hippo .strip")) == 2
  expect tab.texts(css(".to-hippo .shift")) == ["I Elephant Hare", "you Hare Hippo"]
  tab.click("Post Monday’s letters")
  wait(2s)
  expect tab.texts(css(".read-by-hippo .remark")) == [
    "Agrees to come to the ford.",
    "But Hare has no trunk! Suspicion rises.",
    "Hippo is insulted.",
  ]
  tab.click("On to Tuesday")
  if is_narrow { tab.click("To Elephant (0 of 3)") }
  tab.click("Cut out: See you at the ford, then.")
  expect tab.texts(css(".to-elephant .strip")) == ["See you at the ford, then."]
  tab.click("Post Tuesday’s letters")
  tab.click("On to Wednesday")
  agreed = if is_narrow { ".plans .settled" } else { ".plan .agreed dd" }
  expect tab.texts(css(agreed)) == ["the ford", "the ford"]
}

test "random play never breaks the page" {
  set_time_limit(3m)
  tab = open_telling("crocodile")
  tab.run_random_steps(80)
}
