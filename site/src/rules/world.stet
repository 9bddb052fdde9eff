// Who lives by the river, and where and when they might meet.

pub table Place | title: Str {
  baobab        | "the baobab"
  anthill       | "the anthill"
  ford          | "the ford"
  wallow        | "the wallow"
}

pub type Hour = dawn | noon | dusk

pub table Animal | title: Str | home: Place {
  hare           | "Hare"     | :anthill
  elephant       | "Elephant" | :baobab
  hippo          | "Hippo"    | :wallow
}

pub table Giant | animal: Animal | title: Str {
  elephant      | :elephant      | "Elephant"
  hippo         | :hippo         | "Hippo"
}

pub fn Giant.other(self) -> Giant {
  claim result != self

  if self == :elephant { :hippo } else { :elephant }
}

// What anyone can tell about an animal by meeting it.
pub type Feature = trunk | big_ears | bulk | fur | swimming | singing

// Days are counted from the Sunday on which the first letters are written.
pub type Day = Int

pub const sunday = 0
pub const monday = 1
pub const tuesday = 2
pub const wednesday = 3
pub const thursday = 4
pub const friday = 5
pub const saturday = 6

const weekdays: List<Text> = [
  "Sunday", "Monday", "Tuesday", "Wednesday", "Thursday", "Friday", "Saturday",
]

pub fn day_name(day: Day) -> Text {
  weekday = weekdays[day.floor_mod(7)]
  if day < sunday { "last {weekday}" } else if day > saturday { "next {weekday}" } else { weekday }
}

expect day_name(sunday) == "Sunday" and day_name(saturday) == "Saturday"
expect day_name(-1) == "last Saturday" and day_name(8) == "next Monday"

// One of the three things that have to be settled before a giant will set out.
pub type Term = day(Day) | hour(Hour) | rope(Place)

// Every day of the week, every hour and every rope.
pub fn all_terms() -> List<Term> {
  claim every term: Term {
    result.has(term) == (if term is :day(day) { sunday <= day <= saturday })
  }

  List.filled_by(saturday + 1, day => Term.day(day))
    + Hour.all.map(hour => Term.hour(hour))
    + Place.all.map(place => Term.rope(place))
}

// A question that has a yes or a no for its answer.
pub type Topic = has(Animal, Feature) | rain(Day) | market(Day) | can_come(Animal, Term)

pub data Fact { topic: Topic, is_so: Bool }
