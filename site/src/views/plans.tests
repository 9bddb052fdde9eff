import test_tabs { css, wait }
import ../driving { open_telling, open_wednesday }

with test_tabs

test "both plans stay in view beside the oldest letter, wherever one giant is shown at a time" {
  set_time_limit(2m)
  tab = open_wednesday()
  for (width, height) in [(390, 800), (340, 560), (650, 340), (740, 360), (1080, 700)] {
    tab.resize(width, height)
    tab.scroll_by(css(".desk > footer"), 0.0, 5000.0)
    wait(1s)
    expect tab.texts(css(".plan-of-elephant > *")) == ["Elephant", "Thursday", "dawn", "the ford"]
    expect tab.texts(css(".plan-of-hippo > *")) == ["Hippo", "no day", "dawn", "the ford"]
    (plans, tabs) = (tab.bounding_box(css(".plans")), tab.bounding_box(css("[role=tablist]")))
    expect tabs.y >= 0 and plans.y >= 0 and not plans.overlaps(tabs)
    expect plans.y + plans.height < tab.bounding_box(css(".desk > footer")).y
    expect not tab.overflows_horizontally(css(".plans"))
  }
}

test "on a phone, a hole shows what was sent under both plans, and opens its reading" {
  tab = open_wednesday()
  tab.resize(390, 800)
  tab.scroll_by(css(".desk > footer"), 0.0, 5000.0)
  wait(1s)
  hole = "See how it was read: You are a very foolish animal."
  expect tab.texts(hole) == ["You are a very foolish animal. sent on Monday"]
  plans = tab.bounding_box(css(".plans"))
  expect 0 <= plans.y and plans.y + plans.height < tab.bounding_box(hole).y < 600
  tab.click(hole)
  expect tab.texts(css(".night h2")) == ["Monday night"]
}

test "the plans start with nothing agreed, and aren't repeated where both cards show" {
  tab = open_telling("grandmother")
  tab.resize(1080, 700)
  expect tab.texts(css(".plan-of-hippo dd")) == ["no day", "no hour", "no rope"]
  tab.resize(1100, 700)
  expect not tab.is_visible(css(".plans")) and tab.texts(css(".standing h2")).size == 2
}
