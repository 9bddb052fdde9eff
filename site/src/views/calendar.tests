import test_tabs { css }
import ../driving { open_telling, post }

with test_tabs

test "the calendar shows the weather, the markets and today" {
  tab = open_telling("tortoise")
  post(tab)
  expect tab.texts(css(".calendar b")) == ["Sun", "Mon", "Tue", "Wed", "Thu", "Fri", "Sat"]
  expect tab.texts(css(".calendar .word")).join(" ") == "wet dry dry market wet dry dry market dry"
  expect tab.texts(css(".calendar [aria-current=date] b")) == ["Tue"]
}
