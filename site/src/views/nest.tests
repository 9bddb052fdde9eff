import json
import test_tabs { css, open_tab, role }
import ../driving { cut_first, open_save, open_telling, play_days, post, weaverbird }
import ../rules/week { Week }
import ../tales/progress { Finding, Progress }

with test_tabs

test "typing a number opens that telling" {
  (typed, number) = each(("1", 1), ("999", 999), (" 008 ", 8))
  tab = open_tab("/")
  tab.type("Go to No.", typed)
  tab.press("enter")
  expect tab.address() == "/?telling=weaverbird&number={number}"
  expect tab.texts(css("h1")) == ["Weaverbird’s No. {number}"]
}

test "typing a bad number says how they run, and changes nothing" {
  tab = open_tab("/")
  for typed in ["", "0", "1000", "-3", "8.5", "x"] {
    tab.type("Go to No.", typed)
    expect tab.count(role(:alert)) == 0
    tab.click("Open")
    expect tab.texts(role(:alert)) == ["Weaverbird’s tellings run from 1 to 999."]
    expect tab.address() == "/" and tab.stored_keys(:local) == []
  }
}

test "each number has its own week, and the cover links to those that are begun" {
  tab = open_telling(weaverbird(8))
  cut_first(tab)
  post(tab)
  tab.click("Take back Monday")
  tab.visit("/?telling={weaverbird(9)}")
  cut_first(tab)
  post(tab)
  tab.click("Start over")
  expect tab.has_text(css("dialog"), "“Weaverbird’s No. 9”")
  tab.click("Throw them away")
  tab.visit("/?telling={weaverbird(2)}")
  play_days(tab, [[], [], [], []])
  tab.reload()
  expect tab.is_visible("Nobody came")
  tab.visit("/?telling={weaverbird(9)}")
  expect tab.is_visible("Post Monday’s letters") and tab.count(css(".strip, .redo")) == 0
  tab.click("All tellings")
  expect tab.texts(css(".found")) == ["Nobody came"]
  expect tab.texts(css(".tally")) == ["0 won, and 0 of those spotless."]
  expect tab.texts(css(".nest a")) == ["No. 2", "No. 8"]
  tab.click("No. 8")
  expect tab.count(css(".strip")) == 1 and tab.is_visible("Redo Monday")
}

test "with hundreds begun, the cover stays tidy, and has a link to each" {
  (width, height) = each((390, 800), (1366, 768))
  progress = Progress {
    weeks: Map.of(List.filled_by(999, i => numbered(999 - i)), it => (it, Week { draft: [0] })),
    found: [(2, true), (2, false), (3, false)].map(((number, is_spotless)) => {
      Finding { telling: numbered(number), ending: :tug_of_war, is_spotless }
    }),
  }

  tab = open_save(json.encode(progress), "/")
  tab.resize(width, height)
  expect tab.texts(css(".tally")) == ["2 won, and 1 of those spotless."]
  expect tab.texts(css(".nest a"))[..3] == ["No. 1", "No. 4", "No. 5"]
  expect tab.bounding_box(css(".nest")).height < 400
  tab.click("985 more")
  expect tab.count(css(".nest a")) == 997 and tab.bounding_box(css(".nest")).height < 600
  expect not tab.overflows_horizontally(css("html, .tellings a, .nest, .nest ul"))
  boxes = tab.bounding_boxes(css(".tellings a, .nest form"))
  expect boxes.size == 5 and boxes.all(box => 0 <= box.x and box.x + box.width <= F64(width))
  tab.click("No. 999")
  expect tab.address() == "/?telling=weaverbird&number=999"
}
