// Playing Weaverbird's numbered tellings.
import test_tabs { css, open_tab, role }
import ./driving { follow_hints, open_telling, weaverbird }
import ./tales/tellings { numbered }

with test_tabs

test "a number's desk shows its number, level, last day and patience" {
  (number, level, last_day, suspicion) = each(
    (1, "Gentle", "Thursday", "0 of 3"),
    (8, "Tricky", "Friday", "0 of 3"),
    (999, "Fiendish", "Saturday", "0 of 2"),
  )

  tab = open_telling(weaverbird(number))
  expect tab.texts(css(".toolbar h1, .level")) == ["Weaverbird’s No. {number}", level]
  expect tab.has_text(css(".goal"), "by {last_day}.") and tab.is_visible("Post Monday’s letters")
  expect tab.texts(css(".suspicion .reading")) == [suspicion, suspicion]
  expect tab.count(role(:alert)) == 0 and tab.stored_keys(:local) == []

  // The page weaves it in JavaScript, and this test in native code.
  tale = numbered(number).tale()
  expect tab.texts(css(".letter .words"))
    == (tale.elephant.news[0] + tale.hippo.news[0]).map(sentence => sentence.text)
}

test "each last hint wins where its first says, and the win offers the next number not yet won" {
  set_time_limit(4m)
  tab = open_tab("/")
  for (number, next) in [(1, 2), (2, 3), (3, 4), (500, 501), (999, 4)] {
    tab.visit("/?telling={weaverbird(number)}")
    aim = follow_hints(tab).trim_prefix("Aim for ").replace(",", "").replace(".", "")
    [day, hour, rope] = aim.split_text(" at ") else panic("the first hint is {aim}")
    expect tab.texts(css(".finale :is(h1, .reason, a.primary)")) == [
      "The great tug of war",
      "Both giants came to {rope} at {hour} on {day}.",
      "Next: Weaverbird’s No. {next}",
    ]
    expect tab.count(css(".medal")) == 1
  }

  tab.click("Next: Weaverbird’s No. 4")
  expect tab.address() == "/?telling=weaverbird&number=4"
  tab.click("All tellings")
  summary: List<Text> = ["5 won, and 5 of those spotless.", "Endings found: 1 of 6"]
  expect tab.texts(css(".tally, .endings h2")) == summary
  tab.visit("/?telling={weaverbird(500)}")
  tab.click("Start over")
  tab.click("Throw them away")
  expect tab.is_visible("Post Monday’s letters")
  tab.click("All tellings")
  expect tab.texts(css(".tally, .endings h2")) == summary
}
