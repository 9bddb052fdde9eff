import test_tabs { BrowserTab, css, open_tab, wait }
import ../driving { almost_won, cut, open_telling, play_days }

with test_tabs

test "a phone shows one reply at a time, with the letters that it's cut from" {
  tab = open_telling("grandmother")
  tab.resize(360, 740)
  expect tab.is_visible("Cut out: Let us settle this at the ford.")
  expect not tab.is_visible("Cut out: Dawn suits me, before the flies are up.")
  cut(tab, ["settle this", "foolish"])
  tab.click("To Elephant (0 of 3)")
  cut(tab, ["Dawn suits"])
  expect tab.texts(css("[role=tab]")) == ["To Elephant (1 of 3)", "To Hippo (2 of 3)"]
}

test "no screen is wider than the window" {
  set_time_limit(2m)
  tab = open_telling("grandmother")
  play_days(tab, almost_won + [["over with tomorrow"]])
  for address in [
    "/", "/?telling=grandmother", "/?telling=tortoise", "/?telling=weaverbird&number=999",
  ] {
    tab.visit(address)
    for width in [340, 700, 1100] {
      tab.resize(width, 740)
      expect not tab.overflows_horizontally(css("html"))
    }
  }
}

test "a new day starts at the top of the page" {
  tab = open_telling("grandmother")
  tab.resize(1300, 600)
  play_days(tab, almost_won[..1])
  cut(tab, ["mother"])
  expect tab.bounding_box(css(".toolbar")).y < 0
  play_days(tab, [[]])
  wait(1s)
  expect tab.bounding_box(css(".toolbar")).y == 0
}

test "every dialog opens with its title in view, however small the window" {
  set_time_limit(2m)
  tab = open_telling("tortoise")
  cut(tab, ["breakfast", "three days", "drip", "sweetheart", "noon", "poured"])
  openers = ["Hints", "How to play", "Start over", "What Hippo knows", "Post Monday’s letters"]
  var out_of_sight = List<Text>()
  for (width, height) in [(340, 560), (740, 340)] {
    tab.resize(width, height)
    for opener in openers {
      tab.click(opener)
      wait(1s)
      (sheet, title) = (tab.bounding_box(css("dialog")), tab.bounding_box(css("dialog h2")))
      if not (0 <= sheet.y <= title.y) { out_of_sight.push("{opener}, {width} wide") }
      tab.press("escape")
    }

    tab.click("Take back Monday")
  }

  expect out_of_sight == []
}

fn bottom_of(tab: BrowserTab, selector: Str) -> F64 {
  box = tab.bounding_box(css(selector))
  box.y + box.height
}

fn scroll_down(tab: BrowserTab, pixels: F64) {
  tab.scroll_by(css(".desk > footer"), 0.0, pixels)
  wait(1s)
}

test "on a laptop, the last clipping's notes stay in view beside the older letters" {
  tab = open_telling("tortoise")
  tab.resize(1366, 650)
  play_days(tab, [[], [], [], []])
  cut(tab, ["someone who matters", "manners", "blame you"])
  scroll_down(tab, 100.0)
  expect bottom_of(tab, ".to-hippo li:last-child .notes")
    <= tab.bounding_box(css(".desk > footer")).y
}

test "a reply that fits the window stays whole beside the oldest letters" {
  tab = open_telling("tortoise")
  tab.resize(1366, 650)
  play_days(tab, [[], [], [], []])
  cut(tab, ["blame you"])
  scroll_down(tab, 600.0)
  expect tab.bounding_box(css(".of-hippo")).y == 16.0
  expect bottom_of(tab, ".to-hippo") < tab.bounding_box(css(".desk > footer")).y
}

test "in any window, whatever is below the Post bar moves up as the page is scrolled" {
  set_time_limit(2m)
  tab = open_telling("tortoise")
  play_days(tab, [[], [], [], []])
  cut(tab, ["someone who matters", "manners", "blame you"])
  var pinned = Set<Text>()
  for (width, height) in [
    (340, 560), (650, 340), (740, 360), (1024, 600), (1100, 650), (1920, 950),
  ] {
    tab.resize(width, height)
    scroll_down(tab, -5000.0)
    for _ in 0..4 {
      before = bottom_of(tab, ".to-hippo .clippings")
      is_hidden = before > tab.bounding_box(css(".desk > footer")).y
      scroll_down(tab, 200.0)
      if is_hidden and bottom_of(tab, ".to-hippo .clippings") == before {
        pinned.add("{width} by {height}")
      }
    }
  }

  expect pinned.keys() == []
}
