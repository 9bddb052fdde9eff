import test_tabs { BoundingBox, css, role, wait }
import ../driving { almost_won, open_telling, play_days }

with test_tabs

fn is_within(box: BoundingBox, width: Int, height: Int) -> Bool {
  0 <= box.x
    and box.x + box.width <= F64(width)
    and 0 <= box.y
    and box.y + box.height <= F64(height)
}

test "with storage full, the warning can be read, and Post, Take back and Redo pressed" {
  set_time_limit(2m)
  (width, height) = each((390, 800), (740, 360), (1366, 768))
  tab = open_telling("grandmother")
  tab.set_storage_full(true)
  play_days(tab, almost_won)
  tab.resize(width, height)
  tab.click("Take back Tuesday")
  for label in ["Redo Tuesday", "Take back Tuesday", "Post Tuesday’s letters"] {
    wait(1s)
    expect tab.has_text(role(:alert), "Your changes couldn't be saved on this device.")
    warning = tab.bounding_box(role(:alert))
    expect not warning.overlaps(tab.bounding_box(label)) and is_within(warning, width, height)
    tab.click(label)
  }

  expect tab.texts(css(".night h2")) == ["Tuesday night"]
}
