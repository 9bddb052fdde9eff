// What a sentence means in a letter, as the claims put it.
//
// This says again what sentence.stet works out, and calls none of it, so that one slip can't change
// both. It's never built into the page.
import ./sentence { Heading, Offer, Sentence, Statement, Subject, When, Who }
import ./world { Animal, Day, Fact, Term, Topic }

// The sentence says that this is so, or that it isn't.
pub spec fn states(sentence: Sentence, heading: Heading, fact: Fact) -> Bool {
  any statement in sentence.says { is_fact(statement, heading, fact) }
}

pub spec fn proposes(sentence: Sentence, heading: Heading, term: Term) -> Bool {
  any statement in sentence.says {
    statement is :proposes(offer) and is_term(offer, heading, term)
  }
}

// Its insults to the reader, less its kindnesses to the reader.
pub spec fn rudeness(sentence: Sentence, heading: Heading) -> Int {
  sentence.says.count(statement => statement is :mocks(who) and is_animal(who, heading, heading.to))
    - sentence.says.count(statement => {
      statement is :praises(who) and is_animal(who, heading, heading.to)
    })
}

pub spec fn is_fact(statement: Statement, heading: Heading, fact: Fact) -> Bool {
  match statement {
    :affirms(subject) => fact.is_so and is_topic(subject, heading, fact.topic)
    :denies(subject) => not fact.is_so and is_topic(subject, heading, fact.topic)
    :proposes(offer) => fact.is_so and is_topic(:can_come(:i, offer), heading, fact.topic)
    :mocks(_) | :praises(_) => false
  }
}

spec fn is_topic(subject: Subject, heading: Heading, topic: Topic) -> Bool {
  match (subject, topic) {
    (:has(who, said), :has(animal, feature)) => is_animal(who, heading, animal) and said == feature
    (:rain(when), :rain(day)) | (:market(when), :market(day)) => is_day(when, heading, day)
    (:can_come(who, offer), :can_come(animal, term)) => {
      is_animal(who, heading, animal) and is_term(offer, heading, term)
    }
    else => false
  }
}

spec fn is_term(offer: Offer, heading: Heading, term: Term) -> Bool {
  match (offer, term) {
    (:day(when), :day(day)) => is_day(when, heading, day)
    (:hour(said), :hour(hour)) => said == hour
    (:rope(:at(said)), :rope(place)) => said == place
    (:rope(:home_of(:i)), :rope(place)) => place == heading.from.home
    (:rope(:home_of(:you)), :rope(place)) => place == heading.to.home
    (:rope(:home_of(:named(animal))), :rope(place)) => place == animal.home
    else => false
  }
}

spec fn is_animal(who: Who, heading: Heading, animal: Animal) -> Bool {
  who == :named(animal)
    or (who == :i and animal == heading.from)
    or (who == :you and animal == heading.to)
}

spec fn is_day(when: When, heading: Heading, day: Day) -> Bool {
  when == :on(day) or (when is :in_days(count) and day == heading.date + count)
}
