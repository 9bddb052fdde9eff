import test_tabs { BoundingBox, BrowserTab, css, role, wait }
import ../driving { almost_won, cut, not_saved, open_save, open_telling, play_days }

with test_tabs

fn is_within(box: BoundingBox, width: Int, height: Int) -> Bool {
  0 <= box.x
    and box.x + box.width <= F64(width)
    and 0 <= box.y
    and box.y + box.height <= F64(height)
}

test "with storage full, the warning can be read, and Post, Take back and Redo pressed" {
  set_time_limit(2m)
  (width, height) = each((390, 800), (740, 360), (1366, 768))
  tab = open_telling("grandmother")
  tab.set_storage_full(true)
  play_days(tab, almost_won)
  tab.resize(width, height)
  tab.click("Take back Tuesday")
  for label in ["Redo Tuesday", "Take back Tuesday", "Post Tuesday’s letters"] {
    wait(1s)
    expect tab.has_text(role(:alert), not_saved)
    warning = tab.bounding_box(role(:alert))
    expect not warning.overlaps(tab.bounding_box(label)) and is_within(warning, width, height)
    tab.click(label)
  }

  expect tab.texts(css(".night h2")) == ["Tuesday night"]
}

test "a dismissed warning comes back only if saving works and then fails again" {
  tab = open_telling("tortoise")
  var warnings = List<Int>()
  for is_full in [true, false, true] {
    tab.set_storage_full(is_full)
    play_days(tab, [[]])
    warnings.push(tab.count(role(:alert)))
    if is_full { tab.click("Dismiss") }
    tab.click(css(".take-back"))
    warnings.push(tab.count(role(:alert)))
  }

  expect warnings == [1, 0, 0, 0, 1, 0]
}

const sizes = [(340, 560), (390, 800), (650, 340), (740, 360), (1100, 650), (1366, 768)]

// The sizes of window at which some message lies over one of the buttons, at either end of the
// page.
fn covered_at(tab: BrowserTab, buttons: Str) -> List<Text> {
  var covered = Set<Text>()
  for (width, height) in sizes {
    tab.resize(width, height)
    for pixels in [-5000.0, 5000.0] {
      tab.scroll_by(css(buttons + ":first-child"), 0.0, pixels)
      wait(200ms)
      for message in tab.bounding_boxes(css("[role=alert], .toasts [data-kind]")) {
        if tab.bounding_boxes(css(buttons)).any(button => button.overlaps(message)) {
          covered.add("{width} by {height}")
        }
      }
    }
  }

  covered.keys()
}

test "no message covers a button that moves the week, on the desk or at an ending" {
  set_time_limit(2m)
  save = `{"weeks":[["grandmother",{"posted":[[],[],[]]}],["tortoise",1]]}`
  tab = open_save(save, "/?telling=grandmother")
  tab.set_storage_full(true)
  tab.click("Take back Wednesday")
  expect tab.count(role(:alert)) == 2 and tab.count(css(".actions button")) == 3
  expect covered_at(tab, ".actions button") == []
  cut(tab, ["foolish", "settle this", "mother", "charming"])
  expect tab.count(css(".toasts [data-kind]")) == 1
  expect covered_at(tab, ".actions button") == []
  play_days(tab, [[]])
  wait(10s)
  expect tab.count(role(:alert)) == 2
  expect covered_at(tab, ".finale footer button") == []
}
