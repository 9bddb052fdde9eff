// What a giant has agreed to so far.
import ./world { Day, Hour, Place, Term }

pub data Plan { day: Day? = none, hour: Hour? = none, rope: Place? = none }

// A later proposal replaces an earlier one of the same kind.
pub fn Plan.agree(edit self, term: Term) {
  claim every other: Term {
    @includes(other)
      == if is_same_kind(other, term) { other == term } else { (old self).includes(other) }
  }

  match term {
    :day(day) => @day = day
    :hour(hour) => @hour = hour
    :rope(place) => @rope = place
  }
}

pub spec fn is_same_kind(a: Term, b: Term) -> Bool {
  (a, b) is (:day(_), :day(_)) | (:hour(_), :hour(_)) | (:rope(_), :rope(_))
}

pub fn Plan.includes(self, term: Term) -> Bool {
  claim result
    == ((@day is some(day) and term == :day(day))
      or (@hour is some(hour) and term == :hour(hour))
      or (@rope is some(place) and term == :rope(place)))

  match term {
    :day(day) => @day == day
    :hour(hour) => @hour == hour
    :rope(place) => @rope == place
  }
}

pub data Outing { hour: Hour, rope: Place }

// Where the giant goes on this day. It stays at home unless all three terms are settled.
pub fn Plan.outing(self, day: Day) -> Outing? {
  if @day != day { return none }
  Outing { hour: try @hour, rope: try @rope }
}
