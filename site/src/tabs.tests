import test_tabs { css }
import ./driving { cut, open_telling, play_days }

with test_tabs

test "a reading stays open while another tab plays on, until its day is taken back" {
  watching = open_telling("grandmother")
  cut(watching, ["foolish"])
  watching.click("Post Monday’s letters")
  other = open_telling("crocodile")
  play_days(other, [["come here"]])
  expect watching.texts(css(".night h2")) == ["Monday night"]
  other.visit("/?telling=grandmother")
  cut(other, ["Thursday"])
  expect watching.texts(css(".night h2")) == ["Monday night"]
  other.click("Take back Monday")
  expect watching.count(css(".night")) == 0
  other.click("Redo Monday")
  expect watching.count(css(".night")) == 0 and watching.is_visible("Post Tuesday’s letters")
}
