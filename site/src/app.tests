import test_tabs { css, open_tab, wait }
import ./driving { cut, open_telling, post }

with test_tabs

test "a sentence leaves a hole, and lands word for word in the other giant's letter" {
  tab = open_telling("grandmother")
  cut(tab, ["tip of my trunk", "Dawn suits"])
  expect tab.texts(css(".to-hippo .strip")) == ["I could lift you with the tip of my trunk."]
  expect tab.texts(css(".to-elephant .strip")) == ["Dawn suits me, before the flies are up."]
  expect tab.texts(css(".from-elephant .hole small")) == ["in today’s letter to Hippo"]
  expect tab.texts(css(".to-hippo .shift")) == ["I Elephant Hare", "you Hare Hippo"]
  expect tab.texts(css(".to-hippo .tone")) == ["insult"]
    and tab.count(css(".to-elephant .tone")) == 0
}

test "a clipping can be put back from either end" {
  tab = open_telling("grandmother")
  cut(tab, ["foolish", "the ford"])
  tab.click("Peel off: You are a very foolish animal.")
  expect tab.texts(css(".strip")) == ["Let us settle this at the ford."]
  tab.click("Put back: Let us settle this at the ford.")
  expect tab.count(css(".strip")) == 0 and tab.count(css(".hole")) == 0
}

test "a fourth clipping is refused, with a reason" {
  tab = open_telling("grandmother")
  cut(tab, ["foolish", "the ford"])
  expect tab.is_visible("Room for 1 more")
  cut(tab, ["my trunk", "mother"])
  expect tab.count(css(".strip")) == 3
  expect tab.is_visible("That letter is full. Peel a clipping off to make room.")
}

test "a sent clipping is gone for good, and an answer comes in its place" {
  tab = open_telling("grandmother")
  cut(tab, ["the ford"])
  post(tab)
  expect tab.texts(css(".hole small")) == ["sent on Monday"]
  tab.click("See how it was read: Let us settle this at the ford.")
  expect tab.texts(css(".remark")) == ["Agrees to come to the ford."]
  tab.click("On to Tuesday")
  expect tab.count(css(".strip")) == 0
  cut(tab, ["See you at the ford, then.", "over with tomorrow"])
  expect tab.texts(css(".to-hippo .shift")) == ["tomorrow Tuesday Wednesday"]
  tab.reload()
  expect tab.texts(css(".to-elephant .strip")) == ["See you at the ford, then."]
}

test "the riverbank shows each giant's mood and rope, and the day's weather" {
  tab = open_telling("crocodile")
  expect tab.count(css(".rain")) == 1 and tab.count(css(".flag")) == 0
  cut(tab, ["come to your place", "swim rings"])
  post(tab)
  expect tab.count(css(".rain")) == 0 and tab.count(css(".flag")) == 1
  expect tab.count(css("[data-place=wallow] .flag.hippo")) == 1
  expect tab.attribute(css(".panorama [data-giant=elephant]"), "data-mood") == "doubtful"
  expect tab.attribute(css(".panorama [data-giant=hippo]"), "data-mood") == "calm"
}

test "each giant's card shows its plan, temper and suspicion" {
  tab = open_telling("crocodile")
  cut(tab, ["come here", "Noon is", "dreary", "swim rings", "dropped melon"])
  post(tab)
  expect tab.texts(css(".of-hippo .plan dd")) == ["not agreed", "not agreed", "the anthill"]
  expect tab.texts(css(".of-hippo .reading")) == ["2 insults to go", "0 of 3"]
  expect tab.texts(css(".of-elephant .reading")) == ["1 insult to go", "1 of 3"]
  expect tab.texts(css(".of-hippo .refusals"))
    == ["Won’t come at noon or to the ford or to the baobab."]
  cut(tab, ["Dusk would do", "day after tomorrow", "had a wash", "windbag"])
  post(tab)
  expect tab.texts(css(".of-hippo .plan dd")) == ["Thursday", "not agreed", "the anthill"]
  expect tab.texts(css(".of-elephant .plan dd")) == ["not agreed", "dusk", "not agreed"]
  expect tab.texts(css(".of-elephant .reading")) == ["fit to pull", "1 of 3"]
}

test "the calendar shows the weather, the markets and today" {
  tab = open_telling("tortoise")
  post(tab)
  expect tab.texts(css(".calendar b")) == ["Sun", "Mon", "Tue", "Wed", "Thu", "Fri", "Sat"]
  expect tab.texts(css(".calendar .word")).join(" ") == "wet dry dry market wet dry dry market dry"
  expect tab.texts(css(".calendar [aria-current=date] b")) == ["Tue"]
}

test "a giant's knowledge includes what Hare has told it, and not what Hare told the other" {
  tab = open_telling("crocodile")
  cut(tab, ["near the ford", "Noon is"])
  post(tab)
  tab.click("What Elephant knows")
  expect tab.texts(css("[aria-label='About Hare'] li")) == [
    "Hare has no trunk.", "Hare has big ears.", "Hare is small.", "Hare has fur.",
    "Hare cannot swim.", "Hare cannot sing.", "Hare cannot come to the ford.",
  ]
  expect tab.texts(css("[aria-label='About the week'] li")) == [
    "Sunday is a wet day.",
    "Monday is a wet day.",
    "Wednesday is market day.",
    "Friday is market day.",
  ]
  tab.click("Close")
  expect tab.count(css("dialog")) == 0
}

test "the reading gives each giant's reaction to each sentence" {
  tab = open_telling("crocodile")
  cut(tab, ["swim rings", "How about dawn", "near the ford", "come here", "dreary"])
  tab.double_click("Post Monday’s letters")
  expect tab.texts(css(".read-by-elephant .remark")) == [
    "But Hare cannot swim! Suspicion rises.",
    "Elephant is insulted.",
    "Won’t come at dawn.",
    "Elephant shrugs.",
  ]
  expect tab.texts(css(".read-by-hippo .remark"))
    == ["Agrees to come to the anthill.", "Hippo is insulted."]
  tab.click("On to Tuesday")
  cut(tab, ["bun"])
  tab.click("Post Tuesday’s letters")
  expect tab.texts(css(".night h3")) == ["Elephant gets no letter.", "Hippo reads…"]
  expect tab.texts(css(".remark")) == ["Hippo is touched, and calms down."]
  tab.press("escape")
  expect tab.is_visible("Post Wednesday’s letters")
}

test "taking back a day undoes its suspicion, and brings back its letters" {
  tab = open_telling("grandmother")
  cut(tab, ["my trunk"])
  post(tab)
  expect tab.texts(css(".of-hippo .suspicion .reading")) == ["1 of 3"]
  cut(tab, ["Hang on, you have no trunk."])
  tab.click("Take back Monday")
  expect tab.texts(css(".of-hippo .suspicion .reading")) == ["0 of 3"]
  expect tab.texts(css(".strip")) == ["I could lift you with the tip of my trunk."]
  expect tab.count(css(".letter")) == 2
}

test "dragging a clipping up changes which rope has the last word" {
  tab = open_telling("crocodile")
  tab.resize(1400, 1000)
  cut(tab, ["come here", "How about dawn", "come to your place"])
  wait(1s)
  tab.drag(css(".to-hippo li:nth-child(2) .strip"), css(".to-hippo .printed:not(.signature)"))
  wait(1s)
  expect tab.texts(css(".to-hippo .strip"))
    == ["I am prepared to come to your place.", "Better still, come here."]
  post(tab)
  expect tab.texts(css(".of-hippo .agreed dd")) == ["the anthill"]
}

test "random play never breaks the page" {
  set_time_limit(3m)
  tab = open_telling("crocodile")
  tab.run_random_steps(80)
}
