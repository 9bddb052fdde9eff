// Saving, in several tabs and with the storage full. damage.tests has the saves that are damaged.
import json
import random
import test_tabs { BrowserTab, css, open_tab, role, wait }
import ./driving {
  almost_won, cut, not_saved, open_telling, pasted, play_days, post, save_key, warnings,
}
import ./rules/week { Week }
import ./tales/link
import ./tales/progress { Progress }
import ./tales/tellings { Telling }

with test_tabs

test "two tabs add to the same letter, and see it posted" {
  first = open_telling("grandmother")
  second = open_telling("grandmother")
  cut(first, ["foolish"])
  cut(second, ["settle this"])
  post(first)
  expect second.texts(css(".hole small")) == ["sent on Monday", "sent on Monday"]
  expect second.is_visible("Post Tuesday’s letters") and second.count(css(".strip")) == 0
}

test "the game can be played when nothing can be saved" {
  tab = open_telling("grandmother")
  tab.set_storage_full(true)
  cut(tab, ["foolish", "settle this"])
  post(tab)
  expect tab.texts(css(".of-hippo .agreed dd")) == ["the ford"]
}

test "after a failed save and another tab's move, a win is still saved" {
  first = open_telling("grandmother")
  first.set_storage_full(true)
  cut(first, ["foolish"])
  if each(true, false) { first.click("Dismiss") }
  first.set_storage_full(false)
  second = open_telling("crocodile")
  cut(second, ["come here"])
  second.close()
  cut(first, ["all ears"])
  expect first.count(role(:alert)) == 0
  play_days(first, [["Dawn suits", "settle this"], almost_won[1], ["over with tomorrow"]])
  first.reload()
  expect first.is_visible("The great tug of war")
  first.click("All tellings")
  expect first.texts(css(".stamp"))[0] == "Spotless" and first.is_visible("Endings found: 1 of 6")
  first.visit("/?telling=crocodile")
  expect pasted(first) == ["Better still, come here."]
}

test "a win that couldn't be saved is saved by a move in another telling" {
  first = open_telling("grandmother")
  first.set_storage_full(true)
  play_days(first, almost_won + [["over with tomorrow"]])
  first.set_storage_full(false)
  cut(open_telling("crocodile"), ["come here"])
  first.click("All tellings")
  first.click(css(".tellings a", showing: "Weather Permitting"))
  cut(first, ["might fit"])
  first.reload()
  expect pasted(first) == ["I might fit you in, in three days."]
  first.visit("/?telling=crocodile")
  expect pasted(first) == ["Better still, come here."]
  first.visit("/?telling=grandmother")
  expect first.is_visible("The great tug of war")
  first.click("All tellings")
  expect first.texts(css(".stamp"))[0] == "Spotless"
}

test "when two tabs have changed one telling, the desk after the later move is what's saved" {
  first = open_telling("grandmother")
  first.set_storage_full(true)
  cut(first, ["foolish"])
  first.set_storage_full(false)
  cut(open_telling("grandmother"), ["Dawn suits"])
  cut(first, ["settle this"])
  desk = first.screen()
  first.reload()
  expect first.screen() == desk and pasted(first).has("Let us settle this at the ford.")
}

test "an open tab doesn't bring back a save that has been cleared" {
  tab = open_telling("grandmother")
  post(tab)
  tab.store(:local, save_key, none)
  expect tab.is_visible("Post Monday’s letters") and tab.stored(:local, save_key) is none
}

test "a week that another tab has started over isn't brought back by a later move" {
  first = open_telling("grandmother")
  play_days(first, [["foolish"]])
  second = open_telling("grandmother")
  second.click("Start over")
  second.click("Throw them away")
  expect first.is_visible("Post Monday’s letters") and first.count(css(".hole, .strip")) == 0
  go_to(first, :crocodile)
  cut(first, ["Better still, come here."])
  first.reload()
  expect pasted(first) == ["Better still, come here."]
  first.click("All tellings")
  expect first.texts(css(".stamp"))[..2] == ["Play", "Carry on"]
}

test "a cut that's refused isn't a move, so it doesn't save the earlier ones" {
  tab = open_telling("grandmother")
  tab.set_storage_full(true)
  cut(tab, ["foolish", "tip of my trunk", "settle this"])
  tab.set_storage_full(false)
  cut(tab, ["mother"])
  expect tab.is_visible("That letter is full. Peel a clipping off to make room.")
  expect warnings(tab).has(not_saved) and tab.stored_keys(:local) == []
  tab.click("Peel off: I could lift you with the tip of my trunk.")
  expect not warnings(tab).has(not_saved)
  tab.reload()
  expect pasted(tab) == ["You are a very foolish animal.", "Let us settle this at the ford."]
}

// The tests from here on play several tabs against a plain model.

// No letters are sent, so a week is just its count of posted days. `turn` is when it last moved.
data Stage { days: Int = 0, turn: Int = 0 }

// What has been saved, or what one tab has done.
data Record { weeks: Map<Telling, Stage> = Map(), ended: Set<Telling> = Set() }

fn Record.stage(self, telling: Telling) -> Stage { @weeks.get(telling) else Stage {} }

// Each telling's later week, and every ending.
fn Record.joined(self, other: Record) -> Record {
  var both = copy self
  for telling, stage in other.weeks {
    if stage.turn > both.stage(telling).turn { both.weeks[telling] = stage }
  }

  for telling in other.ended { both.ended.add(telling) }
  both
}

// Each of these, with the count of silent days that ends it.
const in_play: List<(Telling, Int)> = [(:grandmother, 3), (:crocodile, 4), (:tortoise, 5)]

// This doesn't load the page again, so the tab keeps whatever it hasn't saved.
fn go_to(tab: BrowserTab, telling: Telling) {
  if tab.address() != "/" and tab.address() != "/?" { tab.click("All tellings") }
  wait(1s)
  tab.click(css(".tellings a", showing: telling.title()))
}

fn expect_saved(tab: BrowserTab, wanted: Record) {
  stored = driving.saved(tab)
  for (telling, _) in in_play {
    expect stored.week(telling).posted.size == wanted.stage(telling).days
    expect stored.found.any(finding => finding.telling == telling) == wanted.ended.has(telling)
  }
}

test "with room, a move saves all that its tab has done, and undoes nothing later of another's" {
  set_time_limit(3m)
  var dice = random.new(each(0..8))
  tabs = List.filled_by(3, _ => open_tab("/"))
  var saved = Record {}, done = List.filled(tabs.size, Record {}), is_full = false
  for turn in 1..=30 {
    if dice.below(3) == 0 { is_full = not is_full }
    for tab in tabs { tab.set_storage_full(is_full) }
    mover = dice.below(tabs.size)
    tab = tabs[mover]
    (telling, last) = in_play[dice.below(in_play.size)]
    go_to(tab, telling)
    var days = saved.joined(done[mover]).stage(telling).days
    if days == last or (days > 0 and dice.below(5) == 0) {
      tab.click("Take back {["Monday", "Tuesday", "Wednesday", "Thursday", "Friday"][days - 1]}")
      days -= 1
    } else {
      post(tab)
      days += 1
    }

    done[mover].weeks[telling] = Stage { days, turn }
    if days == last { done[mover].ended.add(telling) }
    if not is_full { saved = saved.joined(done[mover]) }
    expect_saved(tab, saved)
    expect tab.is_visible(role(:alert)) == is_full
  }
}

// What a tab can do to a week that has two days posted.
type Deed = open_link | post | take_back | start_over

// Returns how many days are then posted.
fn carry_out(tab: BrowserTab, deed: Deed, telling: Telling) -> Int {
  match deed {
    :open_link => {
      code = link.code_for(telling, Week { posted: [[0]] })
      tab.visit("/?telling={telling.name()}&week={code}")
      tab.click("Throw them away")
      1
    }
    :post => {
      tab.click("Post Wednesday’s letters")
      3
    }
    :take_back => {
      tab.click("Take back Tuesday")
      1
    }
    :start_over => {
      tab.click("Start over")
      tab.click("Throw them away")
      0
    }
  }
}

test "tabs that each save before hearing of the others lose no week and no ending" {
  set_time_limit(3m)
  deeds = [each(Deed.all), each(Deed.all), Deed.post]
  var start = Progress {}
  for (telling, _) in in_play { start.weeks[telling] = Week { posted: [[], []] } }
  if each(true, false) {
    for (telling, _) in in_play { start.set_time(telling, Moment.epoch()) }
  }

  // Each is in a browser of its own, which stands for the copy of the storage that a real tab has.
  tabs =
    in_play.map(((telling, _)) => open_tab("/?telling={telling.name()}", browser: telling.name()))
  var wanted = Record {}
  for i, (telling, last) in in_play {
    tabs[i].store(:local, save_key, json.encode(start))
    days = carry_out(tabs[i], deeds[i], telling)
    wanted.weeks[telling] = Stage { days }
    if days == last { wanted.ended.add(telling) }
  }

  // The last write reaches every tab, and so does any that's made in answer.
  var latest = tabs[2].stored(:local, save_key)
  for _ in tabs {
    sent = copy latest
    for tab in tabs {
      tab.store(:local, save_key, sent)
      if tab.stored(:local, save_key) != sent { latest = tab.stored(:local, save_key) }
    }
  }

  for tab in tabs {
    expect tab.stored(:local, save_key) == latest
    expect_saved(tab, wanted)
  }
}
