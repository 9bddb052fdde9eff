import json
import test_tabs { BrowserTab, css, open_tab, role }
import ./driving {
  almost_won, cut_first, follow_hints, open_save, open_telling, play_days, post, save_key, warnings,
  weaverbird,
}
import ./tales/tellings { numbered }

with test_tabs

test "a number's desk shows its number, level, last day and patience" {
  (number, level, last_day, suspicion) = each(
    (1, "Gentle", "Thursday", "0 of 3"),
    (8, "Tricky", "Friday", "0 of 3"),
    (999, "Fiendish", "Saturday", "0 of 2"),
  )

  tab = open_telling(weaverbird(number))
  expect tab.texts(css(".toolbar h1, .level")) == ["Weaverbird’s No. {number}", level]
  expect tab.has_text(css(".goal"), "by {last_day}.") and tab.is_visible("Post Monday’s letters")
  expect tab.texts(css(".suspicion .reading")) == [suspicion, suspicion]
  expect tab.count(role(:alert)) == 0 and tab.stored_keys(:local) == []

  // The page weaves it in JavaScript, and this test in native code.
  tale = numbered(number).tale()
  expect tab.texts(css(".letter .words"))
    == (tale.elephant.news[0] + tale.hippo.news[0]).map(sentence => sentence.text)
}

test "an address with a missing or bad number shows the cover, says why, and stores nothing" {
  query =
    each("", "&number=", "&number=0", "&number=1000", "&number=-3", "&number=8.5", "&number=x")
  tab = open_tab("/?telling=weaverbird{query}")
  expect tab.is_visible("Hare Handles the Mail")
  expect warnings(tab) == ["Weaverbird’s tellings run from 1 to 999."]
  tab.click("Dismiss")
  expect tab.count(role(:alert)) == 0 and tab.stored_keys(:local) == []
}

test "an old telling's address still ignores a number" {
  tab = open_tab("/?telling=crocodile&number=x")
  expect tab.texts(css("h1")) == ["Your Place or Mine"] and tab.count(role(:alert)) == 0
}

test "each last hint wins where its first says, and the win offers the next number not yet won" {
  set_time_limit(4m)
  tab = open_tab("/")
  for (number, next) in [(1, 2), (2, 3), (3, 4), (500, 501), (999, 4)] {
    tab.visit("/?telling={weaverbird(number)}")
    aim = follow_hints(tab).trim_prefix("Aim for ").replace(",", "").replace(".", "")
    [day, hour, rope] = aim.split_text(" at ") else panic("the first hint is {aim}")
    expect tab.texts(css(".finale :is(h1, .reason, a.primary)")) == [
      "The great tug of war",
      "Both giants came to {rope} at {hour} on {day}.",
      "Next: Weaverbird’s No. {next}",
    ]
    expect tab.count(css(".medal")) == 1
  }

  tab.click("Next: Weaverbird’s No. 4")
  expect tab.address() == "/?telling=weaverbird&number=4"
  tab.click("All tellings")
  summary: List<Text> = ["5 won, and 5 of those spotless.", "Endings found: 1 of 6"]
  expect tab.texts(css(".tally, .endings h2")) == summary
  tab.visit("/?telling={weaverbird(500)}")
  tab.click("Start over")
  tab.click("Throw them away")
  expect tab.is_visible("Post Monday’s letters")
  tab.click("All tellings")
  expect tab.texts(css(".tally, .endings h2")) == summary
}

test "a bad clipping in one number costs only that number's week, and the notice names it" {
  set_time_limit(2m)
  tab = open_telling("grandmother")
  play_days(tab, almost_won + [["over with tomorrow"]])
  tab.visit("/?telling={weaverbird(1)}")
  _ = follow_hints(tab)
  for number in [8, 9] {
    tab.visit("/?telling={weaverbird(number)}")
    cut_first(tab)
    post(tab)
  }

  save = tab.stored(:local, save_key) else panic("nothing was saved")
  tab.store(:local, save_key, save.replace(`008"},{"posted":[[0]]`, `008"},{"posted":[[-1]]`))
  tab.reload()
  expect tab.is_visible("Post Tuesday’s letters")
  tab.visit("/?telling={weaverbird(8)}")
  expect tab.is_visible("Post Monday’s letters")
  expect warnings(tab)
    == ["Part of your save couldn’t be read. Lost: your week in “Weaverbird’s No. 8”."]
  tab.click("All tellings")
  expect tab.texts(css(".stamp"))[0] == "Spotless"
  expect tab.texts(css(".tally")) == ["1 won, and 1 of those spotless."]
}

test "a notice that names every number leaves room to play" {
  weeks = List.filled_by(999, i => "[{json.encode(numbered(i + 1))},7]")
  tab = open_save("\{\"weeks\":[{weeks.join(",")}]}", "/?telling={weaverbird(8)}")
  tab.resize(390, 800)
  expect tab.has_text(role(:alert), "your week in “Weaverbird’s No. 999”.")
  expect tab.bounding_box(role(:alert)).height < 200
  cut_first(tab)
  post(tab)
  expect tab.is_visible("Post Tuesday’s letters")
}
