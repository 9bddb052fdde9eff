// When a reading opens and closes. views/reading.tests has what it shows.
import test_tabs { css, open_tab }
import ./driving { cut, open_save, open_telling, play_days, post, save_key, weaverbird }
import ./rules/week { KeptDay, Week }
import ./tales/samples { save_of }

with test_tabs

test "a reading stays open while another tab plays on, until its day is taken back" {
  watching = open_telling("grandmother")
  cut(watching, ["foolish"])
  watching.click("Post Monday’s letters")
  other = open_telling("crocodile")
  play_days(other, [["come here"]])
  expect watching.texts(css(".night h2")) == ["Monday night"]
  other.visit("/?telling=grandmother")
  cut(other, ["Thursday"])
  expect watching.texts(css(".night h2")) == ["Monday night"]
  other.click("Take back Monday")
  expect watching.count(css(".night")) == 0
  other.click("Redo Monday")
  expect watching.count(css(".night")) == 0 and watching.is_visible("Post Tuesday’s letters")
}

test "a reading closes in a hidden tab too, though its day is redone before that tab is shown" {
  watching = open_telling("grandmother")
  watching.click("Post Monday’s letters")
  expect watching.count(css(".night")) == 1
  watching.hide()
  other = open_telling("grandmother")
  other.click("Take back Monday")
  other.click("Redo Monday")
  watching.show()
  expect watching.count(css(".night")) == 0
}

test "a reading in one number is closed from another tab only by a move in that number" {
  watching = open_telling(weaverbird(8))
  watching.click("Post Monday’s letters")
  other = open_telling(weaverbird(9))
  post(other)
  expect watching.texts(css(".night h2")) == ["Monday night"]
  other.visit("/?telling={weaverbird(8)}")
  other.click("Take back Monday")
  expect watching.count(css(".night")) == 0
}

// In Grandmother's telling, 0 and 2 go to Hippo and 4 to Elephant. 999 names nothing.
const watched = Week { posted: [[0, 4, 2], [1]] }

// What another tab might make of that week, and whether the same letters were sent on each day.
const changes: List<(Week, Bool)> = [
  (Week { ..watched, draft: [3] }, true),
  (Week { ..watched, kept: [KeptDay { sent: [3], next_draft: [] }] }, true),
  (Week { posted: [[4, 0, 2], [1]] }, true),
  (Week { posted: [[0, 4, 2, 999], [1]] }, true),
  (Week { posted: [[2, 4, 0], [1]] }, false),
  (Week { posted: [[0, 2], [1]] }, false),
  (Week { posted: [[0, 4, 2], [3]] }, false),
  (Week { posted: [[0, 4], [2, 1]] }, false),
  (Week { posted: [[0, 4, 2], [1], []] }, false),
  (Week { posted: [[0, 4, 2]], draft: [1] }, false),
  (Week {}, false),
]

test "another tab closes a reading just when it changes what was sent in that telling" {
  (week, sent_the_same) = changes[each(0..changes.size)]
  save = save_of([(:grandmother, watched), (:crocodile, watched)])
  tab = open_save(save, "/?telling=grandmother")
  tab.click("See how it was read: You are a very foolish animal.")
  tab.store(:local, save_key, save_of([(:grandmother, watched), (:crocodile, week)]))
  expect tab.texts(css(".night h2")) == ["Monday night"]
  tab.store(:local, save_key, save_of([(:grandmother, week), (:crocodile, week)]))
  expect tab.is_visible(css(".night")) == sent_the_same
}

test "a post shows its reading, though it's the first that this tab hears of another's move" {
  tab = open_telling("grandmother")
  tab.store(:local, save_key, save_of([(:crocodile, watched)]), is_heard: false)
  tab.click("Post Monday’s letters")
  expect tab.texts(css(".night h2")) == ["Monday night"]
}

test "going Back in the middle of a reading leaves it behind" {
  tab = open_tab("/")
  tab.click(css(".tellings li:first-child a"))
  tab.click("Post Monday’s letters")
  expect tab.count(css("dialog")) == 1
  tab.back()
  expect tab.count(css("dialog")) == 0 and tab.is_visible("Hare Handles the Mail")
}
