import test_tabs { css, open_tab }
import ../driving { almost_won, cut, play_days }

with test_tabs

test "the cover keeps each telling's best result, and the endings found" {
  tab = open_tab("/")
  expect tab.texts(css(".stamp")) == ["Play", "Play", "Play", "Play"]
  expect tab.is_visible("Endings found: 0 of 6")
  tab.click(css(".tellings li:first-child a"))
  play_days(tab, almost_won + [["over with tomorrow", "mother"]])
  tab.click("Take back Wednesday")
  play_days(tab, [["tip of my trunk"]])
  tab.click("Next: Your Place or Mine")
  cut(tab, ["come here"])
  tab.visit("/")
  expect tab.texts(css(".stamp")) == ["Won", "Carry on", "Play", "Play"]
  expect tab.texts(css(".found")) == ["The great tug of war", "Friends at the rope"]
  expect tab.is_visible("Endings found: 2 of 6")
}

test "a spotless win outlasts starting over" {
  tab = open_tab("/?telling=grandmother")
  play_days(tab, almost_won + [["over with tomorrow"]])
  tab.click("Start over")
  tab.click("Throw them away")
  play_days(tab, [[], [], []])
  tab.click("All tellings")
  expect tab.texts(css(".stamp")) == ["Spotless", "Play", "Play", "Play"]
}
