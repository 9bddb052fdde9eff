import json
import test_tabs { BrowserTab, css, open_tab, role }
import ./driving { cut_first, open_save, open_telling, post, weaverbird }
import ./tales/tellings { numbered }

with test_tabs

test "a number's desk shows its number, level, last day and patience" {
  (number, level, last_day, suspicion) = each(
    (1, "Gentle", "Thursday", "0 of 3"),
    (8, "Tricky", "Friday", "0 of 3"),
    (999, "Fiendish", "Saturday", "0 of 2"),
  )

  tab = open_telling(weaverbird(number))
  expect tab.texts(css(".toolbar h1, .level")) == ["Weaverbird’s No. {number}", level]
  expect tab.has_text(css(".goal"), "by {last_day}.") and tab.is_visible("Post Monday’s letters")
  expect tab.texts(css(".suspicion .reading")) == [suspicion, suspicion]
  expect tab.count(role(:alert)) == 0 and tab.stored_keys(:local) == []

  // The page weaves it in JavaScript, and this test in native code.
  tale = numbered(number).tale()
  expect tab.texts(css(".letter .words"))
    == (tale.elephant.news[0] + tale.hippo.news[0]).map(sentence => sentence.text)
}

test "an address with a missing or bad number shows the cover, says why, and stores nothing" {
  query =
    each("", "&number=", "&number=0", "&number=1000", "&number=-3", "&number=8.5", "&number=x")
  tab = open_tab("/?telling=weaverbird{query}")
  expect tab.is_visible("Hare Handles the Mail")
  expect tab.texts(css("[role=alert] p")) == ["Weaverbird’s tellings run from 1 to 999."]
  tab.click("Dismiss")
  expect tab.count(role(:alert)) == 0 and tab.stored_keys(:local) == []
}

test "an old telling's address still ignores a number" {
  tab = open_tab("/?telling=crocodile&number=x")
  expect tab.texts(css("h1")) == ["Your Place or Mine"] and tab.count(role(:alert)) == 0
}

test "a notice that names every number leaves room to play" {
  weeks = List.filled_by(999, i => "[{json.encode(numbered(i + 1))},7]")
  tab = open_save(weaverbird(8), "\{\"weeks\":[{weeks.join(",")}]}")
  tab.resize(390, 800)
  expect tab.has_text(role(:alert), "your week in “Weaverbird’s No. 999”.")
  expect tab.bounding_box(role(:alert)).height < 200
  cut_first(tab)
  post(tab)
  expect tab.is_visible("Post Tuesday’s letters")
}
