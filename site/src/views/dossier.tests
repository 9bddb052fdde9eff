import test_tabs { css }
import ../driving { cut, open_telling, play_days, post }

with test_tabs

test "a giant's knowledge includes what Hare has told it, and not what Hare told the other" {
  tab = open_telling("crocodile")
  cut(tab, ["near the ford", "Noon is"])
  post(tab)
  tab.click("What Elephant knows")
  expect tab.texts(css("[aria-label='About Hare'] li")) == [
    "Hare has no trunk.", "Hare has big ears.", "Hare is small.", "Hare has fur.",
    "Hare cannot swim.", "Hare cannot sing.", "Hare cannot come to the ford.",
  ]
  expect tab.texts(css("[aria-label='About the week'] li")) == [
    "Sunday is a wet day.",
    "Monday is a wet day.",
    "Wednesday is market day.",
    "Friday is market day.",
  ]
  tab.click("Close")
  expect tab.count(css("dialog")) == 0
}

test "a giant knows what it won't do, and not what the other won't" {
  tab = open_telling("tortoise")
  tab.click("What Hippo knows")
  expect tab.texts(css("[aria-label='About Hippo'] li")) == [
    "Hippo has no trunk.",
    "Hippo has tiny ears.",
    "Hippo is enormous.",
    "Hippo has no fur.",
    "Hippo can swim.",
    "Hippo can sing.",
    "Hippo cannot come on Friday.",
    "Hippo cannot come at dusk.",
  ]
  expect tab.texts(css("[aria-label='About Elephant'] li")) == [
    "Elephant has a trunk.",
    "Elephant has big ears.",
    "Elephant is enormous.",
    "Elephant has no fur.",
    "Elephant can swim.",
    "Elephant cannot sing.",
  ]
  expect tab.has_text(css(".dossier"), "and any day, hour or rope suits Hippo.")
}

test "a giant remembers when Hare has offered to come" {
  tab = open_telling("crocodile")
  play_days(tab, [["Noon is"]])
  tab.click("What Hippo knows")
  expect tab.texts(css("[aria-label='About Hare'] li"))[6..] == ["Hare can come at noon."]
}

test "on a phone, what a giant knows opens at its title" {
  tab = open_telling("tortoise")
  tab.resize(340, 640)
  tab.click("What Hippo knows")
  expect tab.bounding_box(css(".dossier h2")).y > 0
}
