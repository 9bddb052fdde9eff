import test_tabs { css }
import ../driving { almost_won, open_save, open_telling, play_days, save_key }

with test_tabs

test "hints come one at a time" {
  tab = open_telling("crocodile")
  expect tab.has_text(css(".goal"), "by Friday.")
  tab.click("Hints")
  expect tab.count(css(".hints li")) == 1
  for _ in 0..2 { tab.click("Another hint") }
  expect tab.count(css(".hints li")) == 3 and not tab.is_visible("Another hint")
  tab.press("escape")
  tab.click("How to play")
  expect tab.is_visible("Don’t mention the trunk")
}

test "starting over asks first" {
  tab = open_telling("grandmother")
  play_days(tab, [["foolish"]])
  tab.click("Start over")
  tab.click("Cancel")
  expect tab.is_visible("Post Tuesday’s letters")
  tab.click("Start over")
  tab.click("Throw them away")
  expect tab.is_visible("Post Monday’s letters") and tab.count(css(".hole")) == 0
}

test "the question stays with its own telling, though another tab ends the story" {
  tab = open_telling("crocodile")
  play_days(tab, [["come here"]])
  tab.visit("/?telling=grandmother")
  play_days(tab, almost_won)
  tab.click("Start over")
  play_days(open_telling("grandmother"), [["over with tomorrow"]])
  expect tab.is_visible("Go back to Monday?")
  tab.click("Throw them away")
  expect tab.is_visible("Post Monday’s letters")
  tab.visit("/?telling=crocodile")
  expect tab.is_visible("Post Tuesday’s letters")
}

test "How to play says that a giant isn't bound by its own proposal, and Hippo isn't" {
  tab = open_telling("grandmother")
  play_days(tab, [[]])
  expect tab.is_visible("Cut out: Make it Thursday.") and tab.count(css(".plan .agreed")) == 0
  tab.click("How to play")
  expect tab.has_text(css("dialog"), "A giant agrees only to what you send it")
}

const begun = `{"weeks":[["grandmother",{"posted":[[]]}]]}`
const won = `{"weeks":[["grandmother",{"posted":[[4,6,0,2],[13,14,16,8,11],[9]]}]]}`

test "leaving any question or sheet by Back or Forward changes nothing, and leaves no notice" {
  set_time_limit(2m)
  (save, onward) =
    each((begun, "All tellings"), (won, "All tellings"), (won, "Next: Your Place or Mine"))
  opener = each("Start over", "Share")

  // With a page on either side of this one, neither Back nor Forward loads the page again.
  tab = open_save(save, "/")
  tab.click(css(".tellings a", showing: "A Length of Rope"))
  tab.click(onward)
  tab.back()
  tab.click(opener)
  expect tab.count(css("dialog")) == 1
  goes_back = each(true, false)
  for is_back in [goes_back, not goes_back] {
    if is_back { tab.back() } else { tab.forward() }
    expect tab.count(css("dialog, [role=alert]")) == 0 and tab.stored(:local, save_key) == save
  }

  tab.click("Start over")
  tab.click("Throw them away")
  expect tab.is_visible("Post Monday’s letters")
}
