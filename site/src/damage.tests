// What the page makes of a damaged save.
import json
import test_tabs { css, open_tab, role }
import ./driving {
  address_of, almost_won, cut, cut_first, follow_hints, open_save, open_telling, pasted, play_days,
  post, save_key, saved, warnings, weaverbird,
}
import ./tales/progress { Progress }
import ./tales/samples { samples, spotless_win, winning_week }
import ./tales/tellings { numbered }

with test_tabs

const one_bad_number = `{"weeks":[["grandmother",{"posted":[[4,6,0,2],[13,14,16,8,11],[9]],"draft":[]}],["crocodile",{"posted":[[-1]],"draft":[]}]],"found":[{"telling":"grandmother","ending":"tug_of_war","is_spotless":true}]}`

test "a bad number costs only its own telling's week, and the page says so" {
  tab = open_save(one_bad_number, "/?telling=grandmother")
  expect tab.is_visible("The great tug of war") and tab.count(css(".medal")) == 1
  lost: List<Text> = [
    "Part of your save couldn’t be read. Lost: your week in “Your Place or Mine”.",
  ]
  expect warnings(tab) == lost
  tab.visit("/")
  expect tab.texts(css(".found")) == ["The great tug of war"] and warnings(tab) == lost
  tab.visit("/?telling=crocodile")
  expect tab.is_visible("Post Monday’s letters") and warnings(tab) == lost
  expect tab.stored(:local, save_key) == one_bad_number
  cut(tab, ["come here"])
  tab.reload()
  expect warnings(tab) == []
  tab.visit("/?telling=grandmother")
  expect tab.is_visible("The great tug of war") and tab.count(css(".medal")) == 1
}

test "a save that can't be read at all says so, until that's dismissed" {
  tab = open_save("not a save", "/?telling=grandmother")
  expect tab.is_visible("Post Monday’s letters")
  expect warnings(tab) == ["Your save couldn’t be read, so everything starts afresh."]
  tab.click("Dismiss")
  expect warnings(tab) == [] and tab.stored(:local, save_key) == "not a save"
}

test "a save that can't be read starts a fresh week" {
  tab = open_telling("grandmother")
  post(tab)
  tab.store(:local, save_key, "\{\"weeks\": 7}")
  tab.reload()
  expect tab.is_visible("Post Monday’s letters")
}

test "there's no notice with no save, or for a number that only names no clipping" {
  expect warnings(open_tab("/")) == []
  tab = open_save(`{"weeks":[["grandmother",{"posted":[[999,2]]}]]}`, "/?telling=grandmother")
  expect warnings(tab) == [] and tab.texts(css(".of-hippo .agreed dd")) == ["the ford"]
}

test "a move's time that can't be read, or is far in the future, costs nothing" {
  moved = each("7", `{"?telling=grandmother":"2999-01-01T00:00:00Z"}`)
  start = `{"weeks":[["grandmother",{"posted":[[4,6,0,2]],"draft":[13]}]],"found":[],"moved":`
  tab = open_save(start + moved + "}", "/?telling=grandmother")
  expect tab.is_visible("Post Tuesday’s letters") and warnings(tab) == []
  expect pasted(tab) == ["See you at the ford, then."]
  cut(tab, ["weeds"])
  tab.reload()
  expect pasted(tab)
    == ["See you at the ford, then.", "I have pulled up weeds with more fight than you."]
}

test "a misspelled field is skipped without a notice, and the rest is kept" {
  save = `{"week":[["grandmother",{"posted":[[4,6,0,2]]}]],"found":[{"telling":"grandmother","ending":"tug_of_war","is_spotless":true}]}`
  tab = open_save(save, "/?telling=grandmother")
  expect tab.is_visible("Post Monday’s letters") and tab.count(css(".hole, .strip")) == 0
  expect warnings(tab) == []
  tab.click("All tellings")
  expect tab.texts(css(".stamp"))[0] == "Spotless" and tab.is_visible("Endings found: 1 of 6")
}

test "damage that's done while the page is open is reported too, and outlasts the next move" {
  tab = open_tab("/?telling=crocodile")
  tab.store(:local, save_key, one_bad_number)
  tab.click("Post Monday’s letters")
  tab.click("On to Tuesday")
  expect warnings(tab).size == 1
  expect tab.stored(:local, "{save_key}.replaced") == one_bad_number
}

test "a bad clipping in one number costs only that number's week, and the notice names it" {
  set_time_limit(2m)
  tab = open_telling("grandmother")
  play_days(tab, almost_won + [["over with tomorrow"]])
  tab.visit("/?telling={weaverbird(1)}")
  _ = follow_hints(tab)
  for number in [8, 9] {
    tab.visit("/?telling={weaverbird(number)}")
    cut_first(tab)
    post(tab)
  }

  save = tab.stored(:local, save_key) else panic("nothing was saved")
  tab.store(:local, save_key, save.replace(`008"},{"posted":[[0]]`, `008"},{"posted":[[-1]]`))
  tab.reload()
  expect tab.is_visible("Post Tuesday’s letters")
  tab.visit("/?telling={weaverbird(8)}")
  expect tab.is_visible("Post Monday’s letters")
  expect warnings(tab)
    == ["Part of your save couldn’t be read. Lost: your week in “Weaverbird’s No. 8”."]
  tab.click("All tellings")
  expect tab.texts(css(".stamp"))[0] == "Spotless"
  expect tab.texts(css(".tally")) == ["1 won, and 1 of those spotless."]
}

test "a notice that names every number leaves room to play" {
  weeks = List.filled_by(999, i => "[{json.encode(numbered(i + 1))},7]")
  tab = open_save("\{\"weeks\":[{weeks.join(",")}]}", "/?telling={weaverbird(8)}")
  tab.resize(390, 800)
  expect tab.has_text(role(:alert), "your week in “Weaverbird’s No. 999”.")
  expect tab.bounding_box(role(:alert)).height < 200
  cut_first(tab)
  post(tab)
  expect tab.is_visible("Post Tuesday’s letters")
}

// What a slip of the hand, or another program, might leave in a save.
const slips: List<Text> = [
  "", "-", "-1", "0.5", "1e99", "99999999999999999999", "null", "x", "é", ",", ":", "\"", "\\", "[",
  "]", "\{", "}", "[]", "\{}",
]

test "whatever happens to one telling's text, the other weeks and the endings are saved again" (
  choice: u8,
  place: u8,
  length: u8,
  slip: u8,
) {
  damaged = samples[Int(choice) % samples.size]
  whole = Progress {
    weeks: Map.of(samples, telling => (telling, winning_week(telling))),
    found: samples.map(spotless_win),
  }

  part = json.encode((damaged, whole.week(damaged)))
  start = Int(place) % part.size
  end = min(start + Int(length) % 4, part.size)
  spoiled = "{part[..start]}{slips[Int(slip) % slips.size]}{part[end..]}"
  save = json.encode(whole).replace(part, spoiled)
  tab = open_tab(address_of(damaged))
  tab.store(:local, save_key, save)
  tab.reload()
  expect tab.stored(:local, save_key) == save
  tab.click("Start over")
  tab.click("Throw them away")
  kept = saved(tab)
  expect kept.found == whole.found
  for telling in samples {
    if telling != damaged { expect kept.week(telling) == whole.week(telling) }
  }
}

fn redo_lost(title: Str) -> List<Text> {
  [
    "Part of your save couldn’t be read. Lost: the days kept for Redo in “{title}”. Only what could be made out has been kept.",
  ]
}

test "a stray comma or a cut in what's kept for Redo leaves the week on the desk" {
  set_time_limit(2m)
  week = `{"weeks":[["grandmother",{"posted":[[4,6,0,2]],"draft":[13,14,16,8,11],"kept":[`
  kept = `{"sent":[13,14,16,8,11],"next_draft":[9`
  ends = List.filled_by(kept.size + 1, at => Text(kept[..at])) + [kept + `,]}]}]],"found":[]}`]
  tab = open_tab("/?telling=grandmother")
  for end in ends {
    tab.store(:local, save_key, week + end)
    tab.reload()
    expect tab.is_visible("Post Tuesday’s letters") and tab.count(css(".strip")) == 5
    expect tab.count(css(".redo")) == 0 and warnings(tab) == redo_lost("A Length of Rope")
  }
}

test "a stray comma in what's kept for one of Weaverbird's costs only Redo" {
  damaged = `{"weeks":[[{"weaverbird":"008-008"},{"posted":[[1]],"draft":[7,12,11],"kept":[{"sent":[7,12,11],"next_draft":[13,]}]}]],"found":[]}`
  is_whole = each(false, true)
  save: Text = if is_whole { damaged.replace("13,", "13") } else { damaged }
  tab = open_save(save, "/?telling={weaverbird(8)}")
  expect tab.is_visible("Post Tuesday’s letters") and tab.count(css(".strip")) == 3
  expect tab.is_visible("Redo Tuesday") == is_whole
  expect warnings(tab) == if is_whole { [] } else { redo_lost("Weaverbird’s No. 8") }
}
