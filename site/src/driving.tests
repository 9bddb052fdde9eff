// Helpers for tests that play through the page.
import json
import test_tabs { BrowserTab, css, open_blank_tab, open_tab }
import ./tales/progress { Progress }
import ./tales/tellings { Telling }

pub const save_key = "hare-handles-the-mail"

pub fn open_telling(name: Str) -> BrowserTab { open_tab("/?telling={name}") }

// What follows `?telling=` in the address of one of Weaverbird's.
pub fn weaverbird(number: Int) -> Text { "weaverbird&number={number}" }

pub fn address_of(telling: Telling) -> Text {
  name: Text = if telling is :weaverbird(serial) {
    weaverbird(serial.number)
  } else {
    telling.name()
  }

  "/?telling={name}"
}

// Opens the page in a browser that already holds this save.
pub fn open_save(save: Str, address: Str) -> BrowserTab {
  tab = open_blank_tab()
  tab.store(:local, save_key, save)
  tab.visit(address)
  tab
}

// The weeks and the endings that are stored, without the times of their moves.
pub fn saved(tab: BrowserTab) -> Progress {
  Progress { ..json.decode<Progress>(tab.stored(:local, save_key) else "\{}"), moved: Map() }
}

pub const not_saved = "Your changes couldn't be saved on this device."

pub fn warnings(tab: BrowserTab) -> List<Text> { tab.texts(css("[role=alert] p")) }

// The clippings in today's letters, to Elephant and then to Hippo.
pub fn pasted(tab: BrowserTab) -> List<Text> { tab.texts(css(".reply .strip")) }

// Cuts out the one uncut sentence that has each of these phrases.
pub fn cut(tab: BrowserTab, phrases: [Str]) {
  for phrase in phrases { tab.click(css(".line:not(.hole)[aria-label*=\"{phrase}\"]")) }
}

// Cuts out the first sentence of Elephant's Sunday letter, which is clipping 0.
pub fn cut_first(tab: BrowserTab) {
  tab.click(css(".from-elephant .letter:last-child .line:first-of-type"))
}

// Posts today's letters, and skips the reading.
pub fn post(tab: BrowserTab) {
  tab.click(css(".desk > footer .primary"))
  tab.click(css(".night .primary"))
}

// Plays a day for each list of phrases.
pub fn play_days(tab: BrowserTab, days: [List<Text>]) {
  for phrases in days {
    cut(tab, phrases.map(phrase => phrase[..]))
    post(tab)
  }
}

// Opens a numbered telling's hints, as far as the week in the last.
pub fn show_all_hints(tab: BrowserTab) {
  for label in ["Hints", "Another hint", "Another hint", "Show the whole week"] { tab.click(label) }
}

// Plays the week in the last hint, by the words that the page shows, and returns the first hint.
pub fn follow_hints(tab: BrowserTab) -> Text {
  show_all_hints(tab)
  aim = tab.texts(css(".hints > li"))[0]
  days = List.filled_by(tab.count(css(".solution section")), i => {
    tab.texts(css(".solution section:nth-of-type({i + 1}) li"))
  })

  tab.click("Close")
  play_days(tab, days)
  aim
}

// The first two days of Grandmother's telling, after which Hippo needs only a day.
pub const almost_won: List<List<Text>> = [
  ["all ears", "Dawn suits", "foolish", "settle this"],
  ["See you at the ford", "Thursday", "in my sleep", "at dawn precisely", "weeds"],
]

// Grandmother's Wednesday, with the clipping that wins pasted and not yet posted.
pub fn open_wednesday() -> BrowserTab {
  tab = open_telling("grandmother")
  play_days(tab, almost_won)
  cut(tab, ["over with tomorrow"])
  tab
}
