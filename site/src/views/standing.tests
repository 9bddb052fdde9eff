import test_tabs { css }
import ../driving { open_telling, play_days }

with test_tabs

test "the gauges are drawn from each giant's own temper and suspicion" {
  tab = open_telling("tortoise")
  play_days(tab, [["drip", "sweetheart"]])

  // The seven dots run from fond to cross. Elephant is now at -2, and Hippo at 0.
  expect tab.count(css(".of-elephant .temper i:nth-of-type(2).here")) == 1
  expect tab.count(css(".of-hippo .temper i:nth-of-type(4).here")) == 1
  expect tab.count(css(".here")) == 2
  expect tab.count(css(".of-elephant .suspicion .scale .cross")) == 0
  expect tab.count(css(".of-hippo .suspicion .scale .cross")) == 1
  expect tab.count(css(".of-hippo .suspicion .scale svg")) == 2
}

test "each giant's flag flies at its own rope" {
  tab = open_telling("crocodile")
  play_days(tab, [["come here"], ["round to your place"]])
  expect tab.count(css("[data-place=anthill] .flag.hippo")) == 1
  expect tab.count(css("[data-place=baobab] .flag.elephant")) == 1
  expect tab.count(css(".flag")) == 2
}

test "a giant knows what it won't do, and not what the other won't" {
  tab = open_telling("tortoise")
  tab.click("What Hippo knows")
  expect tab.texts(css("[aria-label='About Hippo'] li")) == [
    "Hippo has no trunk.",
    "Hippo has tiny ears.",
    "Hippo is enormous.",
    "Hippo has no fur.",
    "Hippo can swim.",
    "Hippo can sing.",
    "Hippo cannot come on Friday.",
    "Hippo cannot come at dusk.",
  ]
  expect tab.texts(css("[aria-label='About Elephant'] li")) == [
    "Elephant has a trunk.",
    "Elephant has big ears.",
    "Elephant is enormous.",
    "Elephant has no fur.",
    "Elephant can swim.",
    "Elephant cannot sing.",
  ]
  expect tab.has_text(css(".dossier"), "and any day, hour or rope suits Hippo.")
}

test "a giant remembers when Hare has offered to come" {
  tab = open_telling("crocodile")
  play_days(tab, [["Noon is"]])
  tab.click("What Hippo knows")
  expect tab.texts(css("[aria-label='About Hare'] li"))[6..] == ["Hare can come at noon."]
}

test "on a phone, what a giant knows opens at its title" {
  tab = open_telling("tortoise")
  tab.resize(340, 640)
  tab.click("What Hippo knows")
  expect tab.bounding_box(css(".dossier h2")).y > 0
}
