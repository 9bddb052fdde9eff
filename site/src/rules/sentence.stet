// What a sentence says, and what it means in a given letter.
//
// A sentence doesn't record who wrote it or when. It only points, with words such as "I" and
// "tomorrow", and the heading of the letter that it's in decides what they point at.
import ./meaning
import ./world { Animal, Day, Fact, Feature, Hour, Place, Term, Topic }

pub type Who = i | you | named(Animal)
pub type When = in_days(Int) | on(Day)
pub type Spot = home_of(Who) | at(Place)
pub type Offer = day(When) | hour(Hour) | rope(Spot)

// What a sentence may be right or wrong about.
pub type Subject = has(Who, Feature) | rain(When) | market(When) | can_come(Who, Offer)

pub type Statement =
  | affirms(Subject)
  | denies(Subject)
  | proposes(Offer)
  | mocks(Who)
  | praises(Who)

pub data Sentence { text: Text, says: List<Statement> }

pub data Heading { from: Animal, to: Animal, date: Day }

pub fn Heading.who(self, who: Who) -> Animal {
  claim if who == :i { result == @from }
  claim if who == :you { result == @to }
  claim if who is :named(animal) { result == animal }

  match who {
    :i => @from
    :you => @to
    :named(animal) => animal
  }
}

pub fn Heading.day(self, when: When) -> Day {
  claim if when is :in_days(count) { result - @date == count }
  claim if when is :on(day) { result == day }

  match when {
    :in_days(count) => @date + count
    :on(day) => day
  }
}

pub fn Heading.place(self, spot: Spot) -> Place {
  claim if spot == :home_of(:i) { result == @from.home }
  claim if spot == :home_of(:you) { result == @to.home }
  claim if spot is :at(place) { result == place }

  match spot {
    :home_of(who) => @who(who).home
    :at(place) => place
  }
}

pub fn Heading.term(self, offer: Offer) -> Term {
  claim if offer is :day(when) { result == :day(@day(when)) }
  claim if offer is :hour(hour) { result == :hour(hour) }
  claim if offer is :rope(spot) { result == :rope(@place(spot)) }

  match offer {
    :day(when) => :day(@day(when))
    :hour(hour) => :hour(hour)
    :rope(spot) => :rope(@place(spot))
  }
}

fn Heading.topic(self, subject: Subject) -> Topic {
  claim if subject is :has(who, feature) { result == :has(@who(who), feature) }
  claim if subject is :rain(when) { result == :rain(@day(when)) }
  claim if subject is :market(when) { result == :market(@day(when)) }
  claim if subject is :can_come(who, offer) { result == :can_come(@who(who), @term(offer)) }

  match subject {
    :has(who, feature) => :has(@who(who), feature)
    :rain(when) => :rain(@day(when))
    :market(when) => :market(@day(when))
    :can_come(who, offer) => :can_come(@who(who), @term(offer))
  }
}

fn Statement.fact(self, heading: Heading) -> Fact? {
  match self {
    :affirms(subject) => Fact { topic: heading.topic(subject), is_so: true }
    :denies(subject) => Fact { topic: heading.topic(subject), is_so: false }
    // Whoever proposes a meeting is also saying that they can come to it.
    :proposes(offer) => Fact { topic: :can_come(heading.from, heading.term(offer)), is_so: true }
    :mocks(_) | :praises(_) => none
  }
}

pub fn Sentence.facts(self, heading: Heading) -> List<Fact> {
  // They're all that the sentence states, and nothing else.
  claim every fact: Fact { result.has(fact) == meaning.states(self, heading, fact) }

  @says.filter_map(statement => statement.fact(heading))
}

pub fn Sentence.proposals(self, heading: Heading) -> List<Term> {
  claim every term: Term { result.has(term) == meaning.proposes(self, heading, term) }

  @says.filter_map(statement => {
    if statement is :proposes(offer) { some(heading.term(offer)) } else { none }
  })
}

// How much the sentence riles its reader. It's negative for a kind one. Giants don't care what's
// said about anybody else.
pub fn Sentence.sting(self, heading: Heading) -> Int {
  claim result == meaning.rudeness(self, heading)

  insults = @says.count(statement => statement is :mocks(who) and heading.who(who) == heading.to)
  praise = @says.count(statement => statement is :praises(who) and heading.who(who) == heading.to)
  insults - praise
}
