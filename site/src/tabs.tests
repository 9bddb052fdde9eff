import test_tabs { BrowserTab, css, role }
import ./driving {
  almost_won, cut, open_save, open_telling, pasted, play_days, post, save_key, weaverbird,
}
import ./rules/week { KeptDay, Week }
import ./tales/samples { save_of }

with test_tabs

test "a reading stays open while another tab plays on, until its day is taken back" {
  watching = open_telling("grandmother")
  cut(watching, ["foolish"])
  watching.click("Post Monday’s letters")
  other = open_telling("crocodile")
  play_days(other, [["come here"]])
  expect watching.texts(css(".night h2")) == ["Monday night"]
  other.visit("/?telling=grandmother")
  cut(other, ["Thursday"])
  expect watching.texts(css(".night h2")) == ["Monday night"]
  other.click("Take back Monday")
  expect watching.count(css(".night")) == 0
  other.click("Redo Monday")
  expect watching.count(css(".night")) == 0 and watching.is_visible("Post Tuesday’s letters")
}

test "a reading in one number is closed from another tab only by a move in that number" {
  watching = open_telling(weaverbird(8))
  watching.click("Post Monday’s letters")
  other = open_telling(weaverbird(9))
  post(other)
  expect watching.texts(css(".night h2")) == ["Monday night"]
  other.visit("/?telling={weaverbird(8)}")
  other.click("Take back Monday")
  expect watching.count(css(".night")) == 0
}

// In Grandmother's telling, 0 and 2 go to Hippo and 4 to Elephant. 999 names nothing.
const watched = Week { posted: [[0, 4, 2], [1]] }

// What another tab might make of that week, and whether the same letters were sent on each day.
const changes: List<(Week, Bool)> = [
  (Week { ..watched, draft: [3] }, true),
  (Week { ..watched, kept: [KeptDay { sent: [3], next_draft: [] }] }, true),
  (Week { posted: [[4, 0, 2], [1]] }, true),
  (Week { posted: [[0, 4, 2, 999], [1]] }, true),
  (Week { posted: [[2, 4, 0], [1]] }, false),
  (Week { posted: [[0, 2], [1]] }, false),
  (Week { posted: [[0, 4, 2], [3]] }, false),
  (Week { posted: [[0, 4], [2, 1]] }, false),
  (Week { posted: [[0, 4, 2], [1], []] }, false),
  (Week { posted: [[0, 4, 2]], draft: [1] }, false),
  (Week {}, false),
]

test "another tab closes a reading just when it changes what was sent in that telling" {
  (week, sent_the_same) = changes[each(0..changes.size)]
  save = save_of([(:grandmother, watched), (:crocodile, watched)])
  tab = open_save(save, "/?telling=grandmother")
  tab.click("See how it was read: You are a very foolish animal.")
  tab.store(:local, save_key, save_of([(:grandmother, watched), (:crocodile, week)]))
  expect tab.texts(css(".night h2")) == ["Monday night"]
  tab.store(:local, save_key, save_of([(:grandmother, week), (:crocodile, week)]))
  expect tab.is_visible(css(".night")) == sent_the_same
}

test "a post shows its reading, though it's the first that this tab hears of another's move" {
  tab = open_telling("grandmother")
  tab.store(:local, save_key, save_of([(:crocodile, watched)]), is_heard: false)
  tab.click("Post Monday’s letters")
  expect tab.texts(css(".night h2")) == ["Monday night"]
}

test "after a failed save and another tab's move, a win is still saved" {
  first = open_telling("grandmother")
  first.set_storage_full(true)
  cut(first, ["foolish"])
  if each(true, false) { first.click("Dismiss") }
  first.set_storage_full(false)
  second = open_telling("crocodile")
  cut(second, ["come here"])
  second.close()
  cut(first, ["all ears"])
  expect first.count(role(:alert)) == 0
  play_days(first, [["Dawn suits", "settle this"], almost_won[1], ["over with tomorrow"]])
  first.reload()
  expect first.is_visible("The great tug of war")
  first.click("All tellings")
  expect first.texts(css(".stamp"))[0] == "Spotless" and first.is_visible("Endings found: 1 of 6")
  first.visit("/?telling=crocodile")
  expect pasted(first) == ["Better still, come here."]
}

test "a win that couldn't be saved is saved by a move in another telling" {
  first = open_telling("grandmother")
  first.set_storage_full(true)
  play_days(first, almost_won + [["over with tomorrow"]])
  first.set_storage_full(false)
  cut(open_telling("crocodile"), ["come here"])
  first.click("All tellings")
  first.click(css(".tellings a", showing: "Weather Permitting"))
  cut(first, ["might fit"])
  first.reload()
  expect pasted(first) == ["I might fit you in, in three days."]
  first.visit("/?telling=crocodile")
  expect pasted(first) == ["Better still, come here."]
  first.visit("/?telling=grandmother")
  expect first.is_visible("The great tug of war")
  first.click("All tellings")
  expect first.texts(css(".stamp"))[0] == "Spotless"
}

test "when two tabs have changed one telling, the desk after the later move is what's saved" {
  first = open_telling("grandmother")
  first.set_storage_full(true)
  cut(first, ["foolish"])
  first.set_storage_full(false)
  cut(open_telling("grandmother"), ["Dawn suits"])
  cut(first, ["settle this"])
  desk = first.screen()
  first.reload()
  expect first.screen() == desk and pasted(first).has("Let us settle this at the ford.")
}
