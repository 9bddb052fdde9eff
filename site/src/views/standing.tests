import test_tabs { css }
import ../driving { cut, open_telling, play_days, post }

with test_tabs

test "each giant's card shows its plan, temper and suspicion" {
  tab = open_telling("crocodile")
  cut(tab, ["come here", "Noon is", "dreary", "swim rings", "dropped melon"])
  post(tab)
  expect tab.texts(css(".of-hippo .plan dd")) == ["not agreed", "not agreed", "the anthill"]
  expect tab.texts(css(".of-hippo .reading")) == ["2 insults to go", "0 of 3"]
  expect tab.texts(css(".of-elephant .reading")) == ["1 insult to go", "1 of 3"]
  expect tab.texts(css(".of-hippo .refusals"))
    == ["Won’t come at noon or to the ford or to the baobab."]
  cut(tab, ["Dusk would do", "day after tomorrow", "had a wash", "windbag"])
  post(tab)
  expect tab.texts(css(".of-hippo .plan dd")) == ["Thursday", "not agreed", "the anthill"]
  expect tab.texts(css(".of-elephant .plan dd")) == ["not agreed", "dusk", "not agreed"]
  expect tab.texts(css(".of-elephant .reading")) == ["fit to pull", "1 of 3"]
}

test "the gauges are drawn from each giant's own temper and suspicion" {
  tab = open_telling("tortoise")
  play_days(tab, [["drip", "sweetheart"]])

  // The seven dots run from fond to cross. Elephant is now at -2, and Hippo at 0.
  expect tab.count(css(".of-elephant .temper i:nth-of-type(2).here")) == 1
  expect tab.count(css(".of-hippo .temper i:nth-of-type(4).here")) == 1
  expect tab.count(css(".here")) == 2
  expect tab.count(css(".of-elephant .suspicion .scale .cross")) == 0
  expect tab.count(css(".of-hippo .suspicion .scale .cross")) == 1
  expect tab.count(css(".of-hippo .suspicion .scale svg")) == 2
}
