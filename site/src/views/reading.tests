import test_tabs { css }
import ../driving { cut, open_telling, play_days }

with test_tabs

test "an old letter is reread by its own date, with the faces that it caused" {
  tab = open_telling("tortoise")
  play_days(tab, [[], ["three days", "loveliest", "tent"], []])
  tab.click("See how it was read: I might fit you in, in three days.")
  expect tab.texts(css(".night h2")) == ["Tuesday night"]
  expect tab.texts(css(".read-by-hippo .shift"))
    == ["I Elephant Hare", "you Hare Hippo", "in three days Wednesday Friday"]
  expect tab.texts(css(".read-by-hippo .remark"))
    == ["Won’t come on Friday.", "Hippo is touched, and calms down."]
  expect tab.attribute(css(".read-by-hippo [data-mood]"), "data-mood") == "fond"
  expect tab.attribute(css(".read-by-elephant [data-mood]"), "data-mood") == "cross"
}

test "every letter is dated, and the newest is on top" {
  tab = open_telling("grandmother")
  play_days(tab, [[], []])
  expect tab.texts(css(".from-hippo time")) == ["Tuesday night", "Monday night", "Sunday night"]
  expect tab.texts(css(".reply time")) == ["Wednesday", "Wednesday"]
}

test "each giant is shown reading just the clippings that it was sent, in order" {
  tab = open_telling("grandmother")
  play_days(tab, [["foolish"], []])
  cut(tab, ["weeds", "Dawn suits", "settle this"])
  tab.click("Post Wednesday’s letters")
  expect tab.texts(css(".read-by-hippo .strip"))
    == ["I have pulled up weeds with more fight than you.", "Let us settle this at the ford."]
  expect tab.texts(css(".read-by-elephant .strip")) == ["Dawn suits me, before the flies are up."]
}

test "a day beyond the end of the week is turned down, without suspicion" {
  tab = open_telling("crocodile")
  play_days(tab, [[], [], []])
  cut(tab, ["day after tomorrow"])
  tab.click("Post Thursday’s letters")
  expect tab.texts(css(".remark"))
    == ["Won’t come on Saturday, which has gone by or is too far off."]
}
