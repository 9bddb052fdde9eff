import test_tabs { css }
import ../driving { cut, open_telling, play_days, post }

with test_tabs

test "the riverbank shows each giant's mood and rope, and the day's weather" {
  tab = open_telling("crocodile")
  expect tab.count(css(".rain")) == 1 and tab.count(css(".flag")) == 0
  cut(tab, ["come to your place", "swim rings"])
  post(tab)
  expect tab.count(css(".rain")) == 0 and tab.count(css(".flag")) == 1
  expect tab.count(css("[data-place=wallow] .flag.hippo")) == 1
  expect tab.attribute(css(".panorama [data-giant=elephant]"), "data-mood") == "doubtful"
  expect tab.attribute(css(".panorama [data-giant=hippo]"), "data-mood") == "calm"
}

test "each giant's flag flies at its own rope" {
  tab = open_telling("crocodile")
  play_days(tab, [["come here"], ["round to your place"]])
  expect tab.count(css("[data-place=anthill] .flag.hippo")) == 1
  expect tab.count(css("[data-place=baobab] .flag.elephant")) == 1
  expect tab.count(css(".flag")) == 2
}
