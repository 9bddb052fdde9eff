import test_tabs { css }
import ../driving { cut, open_telling, play_days }

with test_tabs

test "the heading printed on a reply is the one that its clippings are read by" {
  tab = open_telling("crocodile")
  play_days(tab, [["come here"]])
  cut(tab, ["day after tomorrow", "round to your place"])
  expect tab.has_text(css(".to-hippo h3"), "From Hare, at the anthill")
  expect tab.texts(css(".reply .printed:not(.signature)")) == ["To Elephant", "To Hippo"]
  expect tab.count(css(".reply .signature svg")) == 2
  expect tab.texts(css(".to-hippo .shift")) == ["the day after tomorrow Wednesday Thursday"]
  expect tab.texts(css(".to-elephant .shift"))
    == ["I Hippo Hare", "your place the anthill the baobab"]
}

test "a clipping's tone is noted as its new reader will take it" {
  tab = open_telling("tortoise")
  play_days(tab, [[], []])
  cut(tab, ["barrel", "hyenas", "loveliest"])
  expect tab.texts(css(".to-hippo .tone")) == ["insult", "kindness"]
  expect tab.count(css(".to-hippo li:nth-child(2) .strip")) == 1
  expect tab.count(css(".to-hippo li:nth-child(2) .tone")) == 0
}
