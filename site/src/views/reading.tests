import test_tabs { css }
import ../driving { cut, open_telling, play_days }

with test_tabs

test "the reading gives each giant's reaction to each sentence" {
  tab = open_telling("crocodile")
  cut(tab, ["swim rings", "How about dawn", "near the ford", "come here", "dreary"])
  tab.double_click("Post Monday’s letters")
  expect tab.texts(css(".read-by-elephant .remark")) == [
    "But Hare cannot swim! Suspicion rises.",
    "Elephant is insulted.",
    "Won’t come at dawn.",
    "Elephant shrugs.",
  ]
  expect tab.texts(css(".read-by-hippo .remark"))
    == ["Agrees to come to the anthill.", "Hippo is insulted."]
  tab.click("On to Tuesday")
  cut(tab, ["bun"])
  tab.click("Post Tuesday’s letters")
  expect tab.texts(css(".night h3")) == ["Elephant gets no letter.", "Hippo reads…"]
  expect tab.texts(css(".remark")) == ["Hippo is touched, and calms down."]
  tab.press("escape")
  expect tab.is_visible("Post Wednesday’s letters")
}

test "an old letter is reread by its own date, with the faces that it caused" {
  tab = open_telling("tortoise")
  play_days(tab, [[], ["three days", "loveliest", "tent"], []])
  tab.click("See how it was read: I might fit you in, in three days.")
  expect tab.texts(css(".night h2")) == ["Tuesday night"]
  expect tab.texts(css(".read-by-hippo .shift"))
    == ["I Elephant Hare", "you Hare Hippo", "in three days Wednesday Friday"]
  expect tab.texts(css(".read-by-hippo .remark"))
    == ["Won’t come on Friday.", "Hippo is touched, and calms down."]
  expect tab.attribute(css(".read-by-hippo [data-mood]"), "data-mood") == "fond"
  expect tab.attribute(css(".read-by-elephant [data-mood]"), "data-mood") == "cross"
}

test "each giant is shown reading just the clippings that it was sent, in order" {
  tab = open_telling("grandmother")
  play_days(tab, [["foolish"], []])
  cut(tab, ["weeds", "Dawn suits", "settle this"])
  tab.click("Post Wednesday’s letters")
  expect tab.texts(css(".read-by-hippo .strip"))
    == ["I have pulled up weeds with more fight than you.", "Let us settle this at the ford."]
  expect tab.texts(css(".read-by-elephant .strip")) == ["Dawn suits me, before the flies are up."]
}

test "a day beyond the end of the week is turned down, without suspicion" {
  tab = open_telling("crocodile")
  play_days(tab, [[], [], []])
  cut(tab, ["day after tomorrow"])
  tab.click("Post Thursday’s letters")
  expect tab.texts(css(".remark"))
    == ["Won’t come on Saturday, which has gone by or is too far off."]
}
