import json
import test_tabs { BrowserTab, css, wait }
import ./driving { open_save, open_wednesday, post }
import ./rules/playing { play_out }
import ./rules/week { Week }
import ./rules/world { day_name, monday }
import ./tales/progress { Progress }
import ./tales/tellings { Telling }

with test_tabs

// Today's letters, to Elephant and then to Hippo.
fn letters(tab: BrowserTab) -> (List<Text>, List<Text>) {
  (tab.texts(css(".to-elephant .strip")), tab.texts(css(".to-hippo .strip")))
}

fn redo_offered(tab: BrowserTab) -> List<Text> {
  tab.texts(css("button")).filter(label => label.starts_with("Redo"))
}

const mondays: (List<Text>, List<Text>) = (
  ["You’re all ears and no sense.", "Dawn suits me, before the flies are up."],
  ["You are a very foolish animal.", "Let us settle this at the ford."],
)

const tuesdays: (List<Text>, List<Text>) = (
  ["See you at the ford, then.", "Make it Thursday.", "I could beat you in my sleep."],
  ["I shall be ready at dawn precisely.", "I have pulled up weeds with more fight than you."],
)

test "two days that a double click took back can be redone, after a reload" {
  tab = open_wednesday()
  tab.double_click("Take back Tuesday")
  tab.reload()
  expect letters(tab) == mondays and tab.count(css(".plan .agreed")) == 0
  expect redo_offered(tab) == ["Redo Monday"]
  tab.click("Redo Monday")
  expect letters(tab) == tuesdays and tab.count(css("dialog")) == 0
  tab.click("Redo Tuesday")
  expect letters(tab) == ([], ["Let us have it over with tomorrow."]) and redo_offered(tab) == []
  post(tab)
  expect tab.is_visible("The great tug of war") and tab.count(css(".medal")) == 1
  ending = tab.screen()
  tab.click("Take back Wednesday")
  wait(1s)
  tab.click("Redo Wednesday")
  expect tab.screen() == ending
}

test "every screen that Take back leaves can be had again, in any week" (
  telling: Telling,
  seed: u32,
  stops_early: Bool,
) {
  set_time_limit(2m)
  game = play_out(telling.tale(), seed)
  var days = List.filled_by(game.today - monday, i => {
    game.mail.pastes.filter(paste => paste.date == monday + i).map(paste => paste.clipping)
  })

  draft = if stops_early { days.pop() else panic("a day was played") } else { [] }
  var progress = Progress {}
  progress.weeks[telling] = Week { posted: days, draft }
  tab = open_save(telling.name, json.encode(progress))
  var left = List<Text>()
  for day in reverse monday..monday + days.size {
    left.push(tab.screen())
    tab.click("Take back {day_name(day)}")
    wait(1s)
  }

  tab.reload()
  for i, screen in left.reversed() {
    tab.click("Redo {day_name(monday + i)}")
    wait(1s)
    expect tab.screen() == screen
  }
}
