import test_tabs { BrowserTab, css, open_tab }
import ./driving { cut, open_save, save_key }

with test_tabs

fn warnings(tab: BrowserTab) -> List<Text> { tab.texts(css("[role=alert] p")) }

const one_bad_number = `{"weeks":[["grandmother",{"posted":[[4,6,0,2],[13,14,16,8,11],[9]],"draft":[]}],["crocodile",{"posted":[[-1]],"draft":[]}]],"found":[{"telling":"grandmother","ending":"tug_of_war","is_spotless":true}]}`

test "a bad number costs only its own telling's week, and the page says so" {
  tab = open_save("grandmother", one_bad_number)
  expect tab.is_visible("The great tug of war") and tab.count(css(".medal")) == 1
  lost: List<Text> = [
    "Part of your save couldn’t be read. Lost: your week in “Your Place or Mine”.",
  ]
  expect warnings(tab) == lost
  tab.visit("/")
  expect tab.texts(css(".found")) == ["The great tug of war"] and warnings(tab) == lost
  tab.visit("/?telling=crocodile")
  expect tab.is_visible("Post Monday’s letters") and warnings(tab) == lost
  expect tab.stored(:local, save_key) == one_bad_number
  cut(tab, ["come here"])
  tab.reload()
  expect warnings(tab) == []
  tab.visit("/?telling=grandmother")
  expect tab.is_visible("The great tug of war") and tab.count(css(".medal")) == 1
}
