test level_of {
  1   => :gentle
  2   => :tricky
  3   => :fiendish
  4   => :gentle
  500 => :tricky
  999 => :fiendish
}

test "a number is from 1 to 999, in digits alone" {
  expect parse_number("1") == 1 and parse_number("008") == 8 and parse_number("999") == 999
  bad = each(
    "",
    "0",
    "1000",
    "-3",
    "+8",
    "8.5",
    "8.0",
    "1e2",
    "x",
    "8x",
    " 8",
    "99999999999999999999",
  )
  expect parse_number(bad) is none
}

fn on(date: Str) -> Int? { number_on(try Date.parse(date)) }

test on {
  "2027-01-01" => 1
  "2027-01-08" => 8
  "2026-12-31" => 999
  "2028-01-01" => 366
  "2029-09-25" => 999
  "2029-09-26" => 1
  "2024-04-07" => 1
  "2024-04-06" => 999
}
