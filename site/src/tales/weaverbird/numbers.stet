// The numbers of Weaverbird's tellings, with the level of each and the dates that it falls on.
import time { Date }
import ../../rules/world { Day, friday, saturday, thursday }

pub const last_number = 999

pub type Number = Int where 1 <= it <= last_number

pub fn all_numbers() -> List<Number> {
  claim result.size == 999 and every i, number in result { number == i + 1 }

  List.filled_by(last_number, i => Number(i + 1))
}

// Each giant needs `fewest_insults`, or one more.
pub table Level | title: Str | last_day: Day | patience: Int | fewest_insults: Int {
  gentle        | "Gentle"   | thursday      | 3             | 2
  tricky        | "Tricky"   | friday        | 3             | 3
  fiendish      | "Fiendish" | saturday      | 2             | 4
}

pub fn level_of(number: Number) -> Level { Level.all[(number - 1) % Level.all.size] }

pub fn title_of(number: Number) -> Text { "Weaverbird’s No. {number}" }

pub fn parse_number(text: Str) -> Number? { Number.of(try text.parse_digits(10)) }

// What the player is told of a number that's missing or bad.
pub const range_notice = "Weaverbird’s tellings run from 1 to {last_number}."

const first_date = Date { year: 2027, month: 1, day: 1 }

pub fn number_on(date: Date) -> Number {
  (Int(date.day_number()) - first_date.day_number()).floor_mod(last_number) + 1
}

pub proof fn numbers_go_round(today: Date, tomorrow: Date) {
  claim number_on(Date { year: 2027, month: 1, day: 1 }) == 1
  claim if tomorrow.day_number() == today.day_number() + 1 {
    number_on(tomorrow) == if number_on(today) == 999 { 1 } else { number_on(today) + 1 }
  }
}
