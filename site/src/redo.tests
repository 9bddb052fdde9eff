import test_tabs { BrowserTab, css, wait }
import ./driving { address_of, cut, open_save, open_wednesday, play_days, post }
import ./rules/playing { play_out, posted_days }
import ./rules/week { Week }
import ./rules/world { day_name, monday }
import ./tales/samples { save_of }
import ./tales/tellings { Telling, numbered }

with test_tabs

// Today's letters, to Elephant and then to Hippo.
fn letters(tab: BrowserTab) -> (List<Text>, List<Text>) {
  (tab.texts(css(".to-elephant .strip")), tab.texts(css(".to-hippo .strip")))
}

fn redo_offered(tab: BrowserTab) -> List<Text> {
  tab.texts(css("button")).filter(label => label.starts_with("Redo"))
}

const mondays: (List<Text>, List<Text>) = (
  ["You’re all ears and no sense.", "Dawn suits me, before the flies are up."],
  ["You are a very foolish animal.", "Let us settle this at the ford."],
)

const tuesdays: (List<Text>, List<Text>) = (
  ["See you at the ford, then.", "Make it Thursday.", "I could beat you in my sleep."],
  ["I shall be ready at dawn precisely.", "I have pulled up weeds with more fight than you."],
)

test "two days that a double click took back can be redone, after a reload" {
  tab = open_wednesday()
  tab.double_click("Take back Tuesday")
  tab.reload()
  expect letters(tab) == mondays and tab.count(css(".plan .agreed")) == 0
  expect redo_offered(tab) == ["Redo Monday"]
  tab.click("Redo Monday")
  expect letters(tab) == tuesdays and tab.count(css("dialog")) == 0
  tab.click("Redo Tuesday")
  expect letters(tab) == ([], ["Let us have it over with tomorrow."]) and redo_offered(tab) == []
  post(tab)
  expect tab.is_visible("The great tug of war") and tab.count(css(".medal")) == 1
  ending = tab.screen()
  tab.click("Take back Wednesday")
  wait(1s)
  tab.click("Redo Wednesday")
  expect tab.screen() == ending
}

fn taken_back_to_monday() -> BrowserTab {
  tab = open_wednesday()
  tab.click("Take back Tuesday")
  tab.click("Take back Monday")
  tab
}

// Moves the second clipping to Elephant above the first.
fn swap_to_elephant(tab: BrowserTab) {
  wait(1s)
  tab.drag(css(".to-elephant li:nth-child(2) .strip"), css(".to-elephant .printed:not(.signature)"))
  wait(1s)
}

test "Redo is offered just while the letters are as they were, and posting them does the same" {
  tab = taken_back_to_monday()
  tab.resize(1400, 1000)
  cut(tab, ["mother"])
  expect redo_offered(tab) == []
  tab.click("Peel off: I trust that your dear mother is well.")
  expect redo_offered(tab) == ["Redo Monday"]
  swap_to_elephant(tab)
  expect letters(tab).0 == mondays.0.reversed() and redo_offered(tab) == []
  swap_to_elephant(tab)
  tab.click("Post Monday’s letters")
  expect tab.texts(css(".night h2")) == ["Monday night"]
  tab.click("On to Tuesday")
  expect letters(tab) == tuesdays and redo_offered(tab) == ["Redo Tuesday"]
}

test "posting different letters drops all that was kept" {
  tab = taken_back_to_monday()
  tab.click("Peel off: You are a very foolish animal.")
  post(tab)
  expect tab.is_visible("Post Tuesday’s letters")
  expect letters(tab) == ([], []) and redo_offered(tab) == []
  expect tab.texts(css(".temper .reading")) == ["1 insult to go", "2 insults to go"]
}

test "what's kept outlasts another telling's moves, and goes when its own is started over" {
  tab = taken_back_to_monday()
  tab.visit("/?telling=crocodile")
  expect redo_offered(tab) == []
  play_days(tab, [["come here"]])
  tab.click("Start over")
  tab.click("Throw them away")
  tab.visit("/?telling=grandmother")
  expect redo_offered(tab) == ["Redo Monday"]
  tab.click("Start over")
  tab.click("Cancel")
  expect redo_offered(tab) == ["Redo Monday"]
  tab.click("Start over")
  tab.click("Throw them away")
  cut(tab, ["all ears", "Dawn suits", "foolish", "settle this"])
  expect letters(tab) == mondays and redo_offered(tab) == []
}

test "Take back, Redo and Post stay in their places, and in the window, as days come and go" {
  set_time_limit(2m)
  tab = open_save(`{"weeks": [["tortoise", {"posted": [[], [], []]}]]}`, "/?telling=tortoise")
  for (width, height) in [(340, 560), (740, 360), (1100, 650), (1366, 768)] {
    tab.resize(width, height)
    var places = Set<(Int, Int)>()
    for button in [".take-back", ".take-back", ".take-back", ".redo", ".redo", ".redo"] {
      tab.click(css(button))
      wait(1s)
      for box in tab.bounding_boxes(css(".actions button")) {
        expect 0 <= box.x and box.x + box.width <= F64(width)
        places.add((box.x.to_int_clamped(0, width), box.y.to_int_clamped(0, height)))
      }
    }

    expect places.size == 3
  }
}

test "every screen that Take back leaves can be had again, in each telling" {
  set_time_limit(2m)
  telling = each(Telling.grandmother, Telling.crocodile, Telling.tortoise, numbered(8))
  (seed, stops_early) = each((0, false), (1, true))
  var days = posted_days(play_out(telling.tale(), u32(seed)))
  draft = if stops_early { days.pop() else panic("a day was played") } else { [] }
  tab = open_save(save_of([(telling, Week { posted: days, draft })]), address_of(telling))
  var left = List<Text>()
  for day in reverse monday..monday + days.size {
    left.push(tab.screen())
    tab.click("Take back {day_name(day)}")
    wait(1s)
  }

  tab.reload()
  for i, screen in left.reversed() {
    tab.click("Redo {day_name(monday + i)}")
    wait(1s)
    expect tab.screen() == screen
  }
}
