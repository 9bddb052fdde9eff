import test_tabs { BrowserTab, css }
import ../driving { cut, open_telling, play_days }

with test_tabs

fn newest_from(tab: BrowserTab, giant: Str) -> List<Text> {
  tab.texts(css(".from-{giant} .letter:first-child .words"))
}

test "a giant's letter has its own heading, and its answers and news word for word" {
  tab = open_telling("crocodile")
  play_days(tab, [["come here", "swim rings"]])
  expect newest_from(tab, "hippo") == [
    "I’ll come round to your place.",
    "Dusk would do, you sweet old thing.",
    "Elephant is just a windbag with a trunk on.",
    "It rained yesterday, so at least you’ve had a wash.",
    "I swam out of my trunks again, so no peeking.",
  ]
  expect newest_from(tab, "elephant")[..2]
    == ["It is well known that you cannot swim.", "Shall we say the day after tomorrow?"]
  expect tab.has_text(css(".from-hippo .letter:first-child h3"), "From Hippo, at the wallow")
  expect tab.has_text(css(".from-elephant .letter:first-child h3"), "From Elephant, at the baobab")
}

test "a giant remarks on getting no letter, and doesn't answer the other's remark" {
  (his, hers) = ("The post is not what it was.", "Is anybody there?")
  tab = open_telling("grandmother")
  play_days(tab, [[]])
  expect newest_from(tab, "elephant")[0] == his and newest_from(tab, "hippo")[0] == hers
  cut(tab, [his, hers])
  tab.click("Post Tuesday’s letters")
  expect tab.texts(css(".remark")) == ["Elephant shrugs.", "Hippo shrugs."]
  tab.click("On to Wednesday")
  (elephants, hippos) = (newest_from(tab, "elephant"), newest_from(tab, "hippo"))
  expect elephants.size == 4 and elephants[0] == "Come at dawn, when my trunk is freshest."
  expect hippos.size == 4 and hippos[0] == "Come to the ford, you little squirt."
}

test "a hole shows the words that were sent, and their day" {
  tab = open_telling("grandmother")
  play_days(tab, [["foolish"], ["settle this"]])
  cut(tab, ["mother"])
  expect tab.texts(css(".hole")) == [
    "You are a very foolish animal. sent on Monday",
    "Let us settle this at the ford. sent on Tuesday",
    "in today’s letter to Hippo",
  ]
}

test "every letter is dated, and the newest is on top" {
  tab = open_telling("grandmother")
  play_days(tab, [[], []])
  expect tab.texts(css(".from-hippo time")) == ["Tuesday night", "Monday night", "Sunday night"]
  expect tab.texts(css(".reply time")) == ["Wednesday", "Wednesday"]
}
