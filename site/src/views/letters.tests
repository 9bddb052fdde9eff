import test_tabs { css }
import ../driving { cut, open_telling, play_days }

with test_tabs

test "a giant's letter has its own heading, and its answers and news word for word" {
  tab = open_telling("crocodile")
  play_days(tab, [["come here", "swim rings"]])
  expect tab.texts(css(".from-hippo .letter:first-child .words")) == [
    "I’ll come round to your place.",
    "Dusk would do, you sweet old thing.",
    "Elephant is just a windbag with a trunk on.",
    "It rained yesterday, so at least you’ve had a wash.",
    "I swam out of my trunks again, so no peeking.",
  ]
  expect tab.texts(css(".from-elephant .letter:first-child .words"))[..2]
    == ["It is well known that you cannot swim.", "Shall we say the day after tomorrow?"]
  expect tab.has_text(css(".from-hippo .letter:first-child h3"), "From Hippo, at the wallow")
  expect tab.has_text(css(".from-elephant .letter:first-child h3"), "From Elephant, at the baobab")
}

test "a hole shows the words that were sent, and their day" {
  tab = open_telling("grandmother")
  play_days(tab, [["foolish"], ["settle this"]])
  cut(tab, ["mother"])
  expect tab.texts(css(".hole")) == [
    "You are a very foolish animal. sent on Monday",
    "Let us settle this at the ford. sent on Tuesday",
    "in today’s letter to Hippo",
  ]
}

test "every letter is dated, and the newest is on top" {
  tab = open_telling("grandmother")
  play_days(tab, [[], []])
  expect tab.texts(css(".from-hippo time")) == ["Tuesday night", "Monday night", "Sunday night"]
  expect tab.texts(css(".reply time")) == ["Wednesday", "Wednesday"]
}
