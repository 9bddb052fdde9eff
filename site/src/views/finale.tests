import test_tabs { BrowserTab, css }
import ../driving { almost_won, open_telling, play_days }

with test_tabs

fn verdict(tab: BrowserTab) -> List<Text> { tab.texts(css(".finale h1, .finale .reason")) }

test "a spotless win says so, and can be started over" {
  tab = open_telling("grandmother")
  play_days(tab, almost_won + [["over with tomorrow"]])
  expect verdict(tab)
    == ["The great tug of war", "Both giants came to the ford at dawn on Thursday."]
  expect tab.count(css(".medal")) == 1
  tab.click("Start over")
  tab.click("Throw them away")
  expect tab.is_visible("Post Monday’s letters") and tab.count(css(".hole")) == 0
}

test "a win with a doubt has a dare in place of the medal, and still offers the next telling" {
  tab = open_telling("grandmother")
  play_days(tab, almost_won + [["over with tomorrow", "tip of my trunk"]])
  expect tab.is_visible("The great tug of war") and tab.count(css(".medal")) == 0
  expect tab.is_visible("Can you do it without raising any suspicion?")
  expect tab.texts(css(".finale a.primary")) == ["Next: Your Place or Mine"]
}

test "one kind word at the end makes them friends, and can be taken back" {
  tab = open_telling("grandmother")
  play_days(tab, almost_won + [["over with tomorrow", "mother"]])
  expect verdict(tab) == [
    "Friends at the rope",
    "Both giants came to the ford at dawn on Thursday. Hippo was 1 insult short of pulling.",
  ]
  tab.click("Take back Wednesday")
  tab.click("Peel off: I trust that your dear mother is well.")
  play_days(tab, [[]])
  expect tab.is_visible("The great tug of war")
}

test "a giant who comes a day early is the one in the picture" {
  tab = open_telling("grandmother")
  play_days(tab, [
    ["Dawn suits", "settle this"],
    ["See you at the ford", "Thursday", "precisely", "over with"],
  ])
  expect verdict(tab) == [
    "The hare in the moon",
    "Elephant was not coming until Thursday. Hippo came to the ford at dawn on Wednesday.",
  ]
  expect tab.attribute(css(".stage [data-giant]"), "data-giant") == "hippo"
}

test "being found out lists what the giant knew" {
  tab = open_telling("grandmother")
  play_days(tab, [["tip of my trunk"], ["long ears"], ["freshest"]])
  expect verdict(tab) == [
    "Found out",
    "Hippo knew perfectly well that Hare has no trunk, and that Hippo has tiny ears.",
  ]
}

test "a week that runs out says what each giant lacked" {
  tab = open_telling("grandmother")
  play_days(tab, [["Dawn suits", "settle this"], ["Thursday"], []])
  expect verdict(tab)
    == ["Nobody came", "Elephant had agreed to no rope. Hippo had agreed to no day and no hour."]
}

test "two kindnesses each end Tortoise's telling in tea" {
  tab = open_telling("tortoise")
  play_days(tab, [["breakfast", "sweetheart"], ["loveliest", "soft spot"]])
  expect tab.is_visible("Tea for three")
}

test "a day that was agreed too early is given as forgotten, and not as never agreed" {
  tab = open_telling("grandmother")
  play_days(tab, [["Dawn suits"], ["over with tomorrow", "precisely"], ["settle this"]])
  expect verdict(tab) == [
    "Nobody came",
    "Elephant had agreed to no day and no rope. Hippo had forgotten about Wednesday, which came before the rest was settled.",
  ]
}
