// Opening a link to a week.
import json
import test_tabs { css, open_blank_tab, open_tab }
import ./driving {
  address_of, cut, cut_first, not_saved, open_save, open_telling, pasted, post, save_key, saved,
  warnings, weaverbird,
}
import ./rules/week { KeptDay, Week }
import ./tales/link
import ./tales/progress { Finding }
import ./tales/samples { progress_of, save_of, spotless_win, winning_week }
import ./tales/tellings { Telling, numbered }

with test_tabs

const unreadable: List<Text> = ["The link’s week couldn’t be read."]
const question = "Open the link’s week in place of yours?"
const tuesday = Week { posted: [[4, 6, 0, 2]], draft: [8] }

fn link_to(telling: Telling, week: Week) -> Text {
  "{address_of(telling)}&week={link.code_for(telling, week)}"
}

const found: List<Finding> = [spotless_win(:grandmother)]

test "a link's week is saved, and neither a reload nor Back brings it back over later moves" {
  tab = open_tab(link_to(:grandmother, tuesday))
  expect saved(tab).week(:grandmother) == tuesday and tab.address() == "/?telling=grandmother"
  expect tab.count(css("dialog")) == 0 and warnings(tab) == []
  post(tab)
  tab.reload()
  tab.click("All tellings")
  tab.back()
  expect tab.is_visible("Post Wednesday’s letters") and tab.count(css("dialog")) == 0
}

test "a link leaves the other tellings and the endings as they were" {
  weeks: List<(Telling, Week)> = [
    (:grandmother, winning_week(:grandmother)),
    (numbered(9), Week { posted: [[0]] }),
  ]
  won = winning_week(numbered(8))
  tab = open_save(save_of(weeks, found), link_to(numbered(8), won))
  expect tab.is_visible("The great tug of war") and tab.count(css("dialog")) == 0
  expect saved(tab) == progress_of(weeks + [(numbered(8), won)], found)
  tab.click("All tellings")
  expect tab.texts(css(".stamp"))[0] == "Spotless"
  tab.click("No. 9")
  expect tab.is_visible("Post Tuesday’s letters")
}

test "a link that's cut short or spoiled opens the telling with a notice, and stores nothing" {
  set_time_limit(2m)
  code = link.code_for(numbered(8), winning_week(numbered(8)))
  tab = open_blank_tab()
  for rest in List.filled_by(code.size, at => Text(code[..at])) + ["!!", "%", "%ff", "{code}."] {
    tab.visit("/?telling={weaverbird(8)}&week={rest}")
    expect tab.texts(css("h1")) == ["Weaverbird’s No. 8"] and warnings(tab) == unreadable
    expect tab.is_visible("Post Monday’s letters") and tab.count(css(".hole")) == 0
    expect tab.stored_keys(:local) == []
  }

  tab.click("Dismiss")
  expect warnings(tab) == [] and tab.address() == "/?telling={weaverbird(8)}"
}

test "a bad link leaves the player's own week on the desk, or at its ending" {
  (week, shown) =
    each((tuesday, "Post Tuesday’s letters"), (winning_week(:grandmother), "The great tug of war"))

  save = save_of([(:grandmother, week)], found)
  tab = open_save(save, "/?telling=grandmother&week={link.code_for(:crocodile, Week {})}")
  expect tab.is_visible(shown) and warnings(tab) == unreadable and tab.count(css("dialog")) == 0
  expect tab.stored(:local, save_key) == save
  tab.click("All tellings")
  expect warnings(tab) == []
}

test "a link with a bad number, or no telling, shows the cover as it would without its week" {
  out_of_range: List<Text> = ["Weaverbird’s tellings run from 1 to 999."]
  (name, telling, notices) = each(
    (weaverbird(1000), numbered(8), out_of_range),
    ("weaverbird", numbered(8), out_of_range),
    ("nobody", Telling.grandmother, List<Text>()),
  )

  tab = open_tab("/?telling={name}&week={link.code_for(telling, winning_week(telling))}")
  expect tab.is_visible("Hare Handles the Mail") and warnings(tab) == notices
  expect tab.stored_keys(:local) == []
}

test "an address that stops short of the equals sign isn't a link" {
  tab = open_telling("grandmother&week")
  expect tab.is_visible("Post Monday’s letters") and warnings(tab) == []
}

const kept_monday = KeptDay { sent: [0], next_draft: [] }

test "a link asks before it takes the place of anything posted, pasted or kept" {
  own = each(Week { posted: [[]] }, Week { draft: [0] }, Week { kept: [kept_monday] })
  linked = if own.kept.is_empty() { each(tuesday, Week {}) } else { tuesday }
  save = save_of([(:grandmother, own), (:crocodile, own)], found)
  tab = open_save(save, link_to(:grandmother, linked))
  expect tab.is_visible(question) and tab.has_text(css("dialog"), "“A Length of Rope”")
  tab.reload()
  tab.click("Cancel")
  expect tab.stored(:local, save_key) == save and tab.address() == "/?telling=grandmother"
  tab.visit(link_to(:grandmother, linked))
  tab.click("Throw them away")
  expect saved(tab) == progress_of([(:grandmother, linked), (:crocodile, own)], found)
  expect tab.count(css("dialog")) == 0 and tab.address() == "/?telling=grandmother"
}

test "a link to the week that's on the desk asks nothing, and leaves Redo" {
  save = save_of([(:grandmother, Week { draft: [0], kept: [kept_monday] })], found)
  tab = open_save(save, link_to(:grandmother, Week { draft: [0] }))
  expect tab.count(css("dialog")) == 0 and tab.is_visible("Redo Monday")
  expect tab.stored(:local, save_key) == save and tab.address() == "/?telling=grandmother"
}

test "other tabs show a link's week, and lose no move that they make while it's asking" {
  same = open_telling("grandmother")
  cut(same, ["foolish"])
  same.click("Post Monday’s letters")
  asking = open_tab(link_to(:grandmother, tuesday))
  cut_first(open_telling("crocodile"))
  expect same.is_visible(css(".night"))
  asking.click("Throw them away")
  expect same.count(css(".night")) == 0 and same.count(css(".hole")) == 5
  expect saved(asking).week(:crocodile) == Week { draft: [0] }
}

test "a link that's opened on a damaged save says what was lost, and saves the rest" {
  save = `{"weeks":[["tortoise",{"posted":[[0]]}],["crocodile",{"posted":[[-1]]}]]}`
  tab = open_save(save, link_to(:grandmother, tuesday))
  expect warnings(tab)
    == ["Part of your save couldn’t be read. Lost: your week in “Your Place or Mine”."]
  expect saved(tab).week(:grandmother) == tuesday and saved(tab).week(:tortoise).posted == [[0]]
}

test "a link's week can be played when nothing can be saved" {
  tab = open_blank_tab()
  tab.set_storage_full(true)
  tab.visit(link_to(:grandmother, tuesday))
  expect warnings(tab) == [not_saved]
  post(tab)
  expect tab.is_visible("Post Wednesday’s letters")
}

test "a link's week that couldn't be saved leaves the address, and is saved by the next move" {
  weeds = "I have pulled up weeds with more fight than you."
  tab = open_blank_tab()
  tab.set_storage_full(true)
  tab.visit("/?telling=grandmother&week=04060002fff6d0af56z")
  expect tab.is_visible("Post Tuesday’s letters") and warnings(tab) == [not_saved]
  expect tab.address() == "/?telling=grandmother"
  tab.set_storage_full(false)
  cut(tab, [weeds])
  tab.reload()
  expect tab.is_visible("Post Tuesday’s letters") and pasted(tab) == [weeds]
}

test "a post from a tab that hasn't heard of a link's win wins nothing" {
  tab = open_telling("grandmother")
  linked = progress_of([(:grandmother, winning_week(:grandmother))])
  tab.store(:local, save_key, json.encode(linked), is_heard: false)
  tab.click("Post Monday’s letters")
  expect saved(tab) == linked
}

test "going Back from a link's question changes nothing, and Forward asks again" {
  save = save_of([(:crocodile, Week { draft: [0] })], found)
  tab = open_save(save, "/")
  tab.visit(link_to(:crocodile, Week { posted: [[]] }))
  expect tab.is_visible(question)
  tab.back()
  expect tab.address() == "/" and tab.count(css("dialog")) == 0
  tab.forward()
  expect tab.is_visible(question) and tab.stored(:local, save_key) == save
}
