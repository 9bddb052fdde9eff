// Start over's question. links.tests has a link's.
import test_tabs { css, open_tab, wait }
import ./driving { almost_won, open_save, open_telling, play_days, post, save_key }

with test_tabs

test "starting over asks first" {
  tab = open_telling("grandmother")
  play_days(tab, [["foolish"]])
  tab.click("Start over")
  tab.click("Cancel")
  expect tab.is_visible("Post Tuesday’s letters")
  tab.click("Start over")
  tab.click("Throw them away")
  expect tab.is_visible("Post Monday’s letters") and tab.count(css(".hole")) == 0
}

test "starting over from an ending asks first" {
  tab = open_telling("grandmother")
  play_days(tab, almost_won + [["over with tomorrow", "mother"]])
  tab.click("Start over")
  expect tab.is_visible("Go back to Monday?")
  tab.click("Cancel")
  tab.reload()
  expect tab.is_visible("Friends at the rope")
}

test "the question stays with its own telling, though another tab ends the story" {
  tab = open_telling("crocodile")
  play_days(tab, [["come here"]])
  tab.visit("/?telling=grandmother")
  play_days(tab, almost_won)
  tab.click("Start over")
  play_days(open_telling("grandmother"), [["over with tomorrow"]])
  expect tab.is_visible("Go back to Monday?")
  tab.click("Throw them away")
  expect tab.is_visible("Post Monday’s letters")
  tab.visit("/?telling=crocodile")
  expect tab.is_visible("Post Tuesday’s letters")
}

const begun = `{"weeks":[["grandmother",{"posted":[[]]}]]}`
const won = `{"weeks":[["grandmother",{"posted":[[4,6,0,2],[13,14,16,8,11],[9]]}]]}`

test "leaving any question or sheet by Back or Forward changes nothing, and leaves no notice" {
  set_time_limit(2m)
  (save, onward) =
    each((begun, "All tellings"), (won, "All tellings"), (won, "Next: Your Place or Mine"))
  opener = each("Start over", "Share")

  // With a page on either side of this one, neither Back nor Forward loads the page again.
  tab = open_save(save, "/")
  tab.click(css(".tellings a", showing: "A Length of Rope"))
  tab.click(onward)
  tab.back()
  tab.click(opener)
  expect tab.count(css("dialog")) == 1
  goes_back = each(true, false)
  for is_back in [goes_back, not goes_back] {
    if is_back { tab.back() } else { tab.forward() }
    expect tab.count(css("dialog, [role=alert]")) == 0 and tab.stored(:local, save_key) == save
  }

  tab.click("Start over")
  tab.click("Throw them away")
  expect tab.is_visible("Post Monday’s letters")
}

test "going Back from Start over's question leaves nothing over Post or Take back" {
  set_time_limit(2m)
  (width, height) = each((390, 800), (740, 360), (1366, 768))
  tab = open_tab("/")
  tab.resize(width, height)
  envelope = css(".tellings a", showing: "A Length of Rope")
  tab.click(envelope)
  wait(1s)
  post(tab)
  tab.click("Start over")
  tab.back()
  tab.click(envelope)
  wait(1s)
  expect not tab.has_text(css("body"), "Go back to Monday?")
  tab.hover("Take back Monday")
  tab.tap("Post Tuesday’s letters")
  expect tab.texts(css(".night h2")) == ["Tuesday night"]
}
