import test_tabs { BrowserTab, css, open_tab, role, wait }
import ../driving {
  cut, follow_hints, open_save, open_telling, play_days, post, save_key, weaverbird,
}

with test_tabs

const field = "Link to this week"
const origin = "https://page.test"

fn share(tab: BrowserTab) -> Text {
  tab.click("Share")
  address = tab.value(field)
  tab.click("Close")
  address
}

fn open_in_new_browser(address: Str) -> BrowserTab {
  open_tab(address.strip_prefix(origin) else panic("{address} isn't whole"), browser: "friend")
}

test "a copied link opens on the same Wednesday in a new browser, and can be won from there" {
  save = `{"weeks":[["grandmother",{"posted":[[4,6,0,2],[13,14,16,8,11]],"draft":[9]}]],"found":[]}`
  tab = open_save(save, "/?telling=grandmother")
  tab.click("Share")
  tab.click("Copy link")
  address = tab.value(field)
  expect address == "{origin}/?telling=grandmother&week=04060002ff0d0e10080bff0907ff8300z"
  expect tab.texts(css("dialog [role=status]")) == ["Copied the link."] and tab.copied() == address
  expect tab.stored(:local, save_key) == save and tab.address() == "/?telling=grandmother"

  friend = open_in_new_browser(address)
  expect friend.is_visible("Post Wednesday’s letters") and friend.count(css("dialog")) == 0
  expect friend.texts(css(".to-hippo .strip")) == ["Let us have it over with tomorrow."]
  expect friend.texts(css(".of-elephant .plan dd")) == ["Thursday", "dawn", "the ford"]
  expect friend.texts(css(".of-hippo .plan dd")) == ["not agreed", "dawn", "the ford"]
  friend.click("All tellings")
  expect friend.texts(css(".stamp"))[0] == "Carry on"
  friend.click(css(".tellings li:first-child a"))
  post(friend)
  expect friend.is_visible("The great tug of war") and friend.count(css(".medal")) == 1
  friend.click("All tellings")
  expect friend.texts(css(".stamp"))[0] == "Spotless"
}

test "a shared win shows its ending, and counts only once its last day is redone" {
  set_time_limit(2m)
  tab = open_telling(weaverbird(8))
  _ = follow_hints(tab)
  friend = open_in_new_browser(share(tab))
  expect friend.texts(css(".finale :is(h1, .reason)"))
    == ["The great tug of war", "Both giants came to the ford at dusk on Friday."]
  expect friend.count(css("dialog")) == 0
  friend.click("All tellings")
  expect friend.texts(css(".tally, .begun a, .endings h2"))
    == ["0 won, and 0 of those spotless.", "No. 8", "Endings found: 0 of 6"]
  friend.click("No. 8")
  friend.click("Take back Thursday")
  friend.click("Redo Thursday")
  friend.click("All tellings")
  expect friend.texts(css(".tally, .begun a, .endings h2"))
    == ["1 won, and 1 of those spotless.", "Endings found: 1 of 6"]
}

test "a link leaves out what's kept for Redo, and the sender still has it" {
  fog = "Tomorrow will be dry, and the only fog will be in your head."
  tab = open_telling(weaverbird(9))
  play_days(tab, [[fog], []])
  tab.click("Take back Tuesday")
  friend = open_in_new_browser(share(tab))
  expect friend.is_visible("Post Tuesday’s letters") and friend.count(css(".strip, .redo")) == 0
  expect friend.texts(css(".of-hippo .suspicion .reading")) == ["1 of 2"]
  friend.click("Take back Monday")
  expect friend.texts(css(".to-hippo .strip")) == [fog] and tab.is_visible("Redo Tuesday")
}

test "a link keeps the order that clippings were moved into" {
  tab = open_telling(weaverbird(8))
  tab.resize(1400, 1000)
  cut(tab, ["dusk", "leeches", "clouds"])
  wait(1s)
  [dusk, leeches, clouds] = tab.texts(css(".to-elephant .strip")) else panic("three were pasted")
  tab.drag(css(".to-elephant li:nth-child(1) .strip"), css(".to-elephant .signature"))
  wait(1s)
  expect open_in_new_browser(share(tab)).texts(css(".to-elephant .strip"))
    == [leeches, clouds, dusk]
}

test "a week of empty letters can be shared" {
  tab = open_telling(weaverbird(2))
  play_days(tab, [[], [], [], []])
  expect open_in_new_browser(share(tab)).texts(css("h1")) == ["Nobody came"]
}

test "a link to an untouched Monday opens quietly, and begins nothing" {
  tab = open_telling("crocodile")
  friend = open_in_new_browser(share(tab))
  expect friend.is_visible("Post Monday’s letters") and friend.count(role(:alert)) == 0
  friend.click("All tellings")
  expect friend.texts(css(".stamp"))[1] == "Play"
  expect tab.stored_keys(:local) == [] and friend.stored_keys(:local) == []
}

test "a link has nothing else from the address that it was shared at" {
  expect share(open_telling("crocodile&number=3&week=spoiled#top"))
    == "{origin}/?telling=crocodile&week=058d81dcz"
}

test "when another tab moves, the link follows, and is no longer said to be copied" {
  tab = open_telling("grandmother")
  tab.click("Share")
  tab.click("Copy link")
  expect tab.is_visible("Copied the link.")
  cut(open_telling("grandmother"), ["foolish"])
  expect not tab.is_visible("Copied the link.")
  expect open_in_new_browser(tab.value(field)).texts(css(".strip"))
    == ["You are a very foolish animal."]
}

type RefusingCopier {}

RefusingCopier is Copier {
  fn write(self, _text: Text) -> Copier.write { :refused }
}

test "if the browser won't copy, the page says so, and the link is still there to select"
    with test_tabs, Copier = RefusingCopier {} {
  tab = open_telling("crocodile")
  tab.click("Share")
  tab.click("Copy link")
  expect tab.texts(css("dialog [role=status]"))
    == ["The browser wouldn’t copy the link. Select it, and copy it yourself."]
  tab.click(field)
  expect tab.is_focused(field) and tab.value(field).ends_with("&week=058d81dcz")
}

test "Share can be reached on the desk and on the ending, and a long link fits the window" {
  set_time_limit(2m)
  tab = open_telling(weaverbird(999))
  _ = follow_hints(tab)
  for step in ["Take back Friday", "Redo Friday"] {
    for (width, height) in [(390, 800), (1366, 768)] {
      tab.resize(width, height)
      tab.click("Share")
      wait(1s)
      code = tab.value(field).cut_text("&week=").1 else panic("the link has no week")
      expect code.size <= 120 and code.bytes.all(c => c is '0'..='9' | 'a'..='z')
      sheet = tab.bounding_box(css("dialog"))
      expect 0 <= sheet.x and sheet.x + sheet.width <= F64(width)
      expect not tab.overflows_horizontally(css("html, dialog, textarea"))
      tab.click("Close")
    }

    tab.click(step)
  }
}
