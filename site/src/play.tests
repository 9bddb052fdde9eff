// Cutting, peeling off, reordering, posting and taking back. redo.tests has Redo.
import test_tabs { css, wait }
import ./driving { cut, open_telling }

with test_tabs

test "a sentence leaves a hole, and lands word for word in the other giant's letter" {
  tab = open_telling("grandmother")
  cut(tab, ["tip of my trunk", "Dawn suits"])
  expect tab.texts(css(".to-hippo .strip")) == ["I could lift you with the tip of my trunk."]
  expect tab.texts(css(".to-elephant .strip")) == ["Dawn suits me, before the flies are up."]
  expect tab.texts(css(".from-elephant .hole small")) == ["in today’s letter to Hippo"]
  expect tab.texts(css(".to-hippo .shift")) == ["I Elephant Hare", "you Hare Hippo"]
  expect tab.texts(css(".to-hippo .tone")) == ["insult"]
    and tab.count(css(".to-elephant .tone")) == 0
}

test "a clipping can be put back from either end" {
  tab = open_telling("grandmother")
  cut(tab, ["foolish", "the ford"])
  tab.click("Peel off: You are a very foolish animal.")
  expect tab.texts(css(".strip")) == ["Let us settle this at the ford."]
  tab.click("Put back: Let us settle this at the ford.")
  expect tab.count(css(".strip")) == 0 and tab.count(css(".hole")) == 0
}

test "a fourth clipping is refused, with a reason" {
  tab = open_telling("grandmother")
  cut(tab, ["foolish", "the ford"])
  expect tab.is_visible("Room for 1 more")
  cut(tab, ["my trunk", "mother"])
  expect tab.count(css(".strip")) == 3
  expect tab.is_visible("That letter is full. Peel a clipping off to make room.")
}

test "dragging a clipping up changes which rope has the last word" {
  tab = open_telling("crocodile")
  tab.resize(1400, 1000)
  cut(tab, ["come here", "How about dawn", "come to your place"])
  wait(1s)
  tab.drag(css(".to-hippo li:nth-child(2) .strip"), css(".to-hippo .printed:not(.signature)"))
  wait(1s)
  expect tab.texts(css(".to-hippo .strip"))
    == ["I am prepared to come to your place.", "Better still, come here."]
  driving.post(tab)
  expect tab.texts(css(".of-hippo .agreed dd")) == ["the anthill"]
}

test "a sent clipping is gone for good, and an answer comes in its place" {
  tab = open_telling("grandmother")
  cut(tab, ["the ford"])
  driving.post(tab)
  expect tab.texts(css(".hole small")) == ["sent on Monday"]
  tab.click("See how it was read: Let us settle this at the ford.")
  expect tab.texts(css(".remark")) == ["Agrees to come to the ford."]
  tab.click("On to Tuesday")
  expect tab.count(css(".strip")) == 0
  cut(tab, ["See you at the ford, then.", "over with tomorrow"])
  expect tab.texts(css(".to-hippo .shift")) == ["tomorrow Tuesday Wednesday"]
  tab.reload()
  expect tab.texts(css(".to-elephant .strip")) == ["See you at the ford, then."]
}

test "taking back a day undoes its suspicion, and brings back its letters" {
  tab = open_telling("grandmother")
  cut(tab, ["my trunk"])
  driving.post(tab)
  expect tab.texts(css(".of-hippo .suspicion .reading")) == ["1 of 3"]
  cut(tab, ["Hang on, you have no trunk."])
  tab.click("Take back Monday")
  expect tab.texts(css(".of-hippo .suspicion .reading")) == ["0 of 3"]
  expect tab.texts(css(".strip")) == ["I could lift you with the tip of my trunk."]
  expect tab.count(css(".letter")) == 2
}
