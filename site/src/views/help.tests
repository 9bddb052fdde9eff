import test_tabs { css, wait }
import ../driving { follow_hints, open_telling, play_days, post, show_all_hints, weaverbird }

with test_tabs

test "How to play says that a giant isn't bound by its own proposal, and Hippo isn't" {
  tab = open_telling("grandmother")
  play_days(tab, [[]])
  expect tab.is_visible("Cut out: Make it Thursday.") and tab.count(css(".plan .agreed")) == 0
  tab.click("How to play")
  expect tab.has_text(css("dialog"), "A giant agrees only to what you send it")
}

test "hints come one at a time" {
  tab = open_telling("crocodile")
  expect tab.has_text(css(".goal"), "by Friday.")
  tab.click("Hints")
  expect tab.count(css(".hints li")) == 1
  for _ in 0..2 { tab.click("Another hint") }
  expect tab.count(css(".hints li")) == 3 and not tab.is_visible("Another hint")
  tab.press("escape")
  tab.click("How to play")
  expect tab.is_visible("Don’t mention the trunk")
}

test "the last hint warns, even after a double click, and then lists the week from Monday" {
  tab = open_telling(weaverbird(8))
  tab.resize(1366, 768)
  post(tab)
  stored = tab.stored(:local, driving.save_key)
  tab.click("Hints")
  expect tab.texts(css(".hints > li")) == ["Aim for Friday at dusk, at the ford."]
  tab.click("Another hint")
  expect tab.count(css(".hints > li")) == 2
  tab.double_click("Another hint")
  expect tab.is_visible("Careful: this hint gives away the whole week, letter by letter.")
  expect tab.count(css(".solution li")) == 0 and not tab.is_visible("Another hint")
  wait(1s)
  tab.click("Show the whole week")
  expect tab.texts(css(".solution h3")) == ["Monday", "Tuesday", "Wednesday", "Thursday"]
  expect tab.texts(css(".solution section :is(h4, p, li)"))[..9] == [
    "To Elephant",
    "Send nothing.",
    "To Hippo",
    "My horoscope and I both favor the day after tomorrow.",
    "To Elephant",
    "It’s dry today, even the clouds are avoiding you.",
    "To Hippo",
    "Meet me in three days, if you can count so high.",
    "You lower the tone of the entire continent.",
  ]
  expect tab.stored(:local, driving.save_key) == stored
}

test "hints cost nothing, so a win by them is spotless" {
  tab = open_telling(weaverbird(8))
  _ = follow_hints(tab)
  expect tab.is_visible("The great tug of war") and tab.count(css(".medal")) == 1
}

test "the whole of a long last hint can be read with no sideways scrolling" {
  (width, height) = each((390, 800), (1366, 768))
  tab = open_telling(weaverbird(999))
  tab.resize(width, height)
  show_all_hints(tab)
  wait(1s)
  sheet = tab.bounding_box(css("dialog"))
  expect 0 <= sheet.x and sheet.x + sheet.width <= F64(width)
  expect not tab.overflows_horizontally(css("html, dialog, .solution"))
  expect sheet.y <= tab.bounding_box(css(".solution > p")).y < F64(height)
  tab.scroll_by(css("dialog"), 0.0, 5000.0)
  wait(1s)
  friday = tab.bounding_box(css(".solution section:last-child"))
  expect friday.y + friday.height <= sheet.y + sheet.height <= F64(height)
}
