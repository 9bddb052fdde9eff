// Which screen an address opens. links.tests has the addresses that hold a week.
import test_tabs { css, open_tab, role }
import ./driving { warnings }

with test_tabs

test "an address with no such telling shows the cover" {
  expect open_tab("/?telling=hyena").is_visible("Hare Handles the Mail")
}

test "an address with a missing or bad number shows the cover, says why, and stores nothing" {
  query =
    each("", "&number=", "&number=0", "&number=1000", "&number=-3", "&number=8.5", "&number=x")
  tab = open_tab("/?telling=weaverbird{query}")
  expect tab.is_visible("Hare Handles the Mail")
  expect warnings(tab) == ["Weaverbird’s tellings run from 1 to 999."]
  tab.click("Dismiss")
  expect tab.count(role(:alert)) == 0 and tab.stored_keys(:local) == []
}

test "an old telling's address still ignores a number" {
  tab = open_tab("/?telling=crocodile&number=x")
  expect tab.texts(css("h1")) == ["Your Place or Mine"] and tab.count(role(:alert)) == 0
}
