// What a giant has agreed to so far.
import ./world { Day, Hour, Place, Term }

pub data Plan { day: Day? = none, hour: Hour? = none, rope: Place? = none }

// A later proposal replaces an earlier one of the same kind.
pub fn Plan.agree(edit self, term: Term) {
  match term {
    :day(day) => @day = day
    :hour(hour) => @hour = hour
    :rope(place) => @rope = place
  }
}

pub fn Plan.includes(self, term: Term) -> Bool {
  match term {
    :day(day) => @day == day
    :hour(hour) => @hour == hour
    :rope(place) => @rope == place
  }
}

pub data Outing { hour: Hour, rope: Place }

// Where the giant goes on this day. It stays at home unless all three terms are settled.
pub fn Plan.outing(self, day: Day) -> Outing? {
  if @day != day { return none }
  Outing { hour: try @hour, rope: try @rope }
}
