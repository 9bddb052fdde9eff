// Puts meanings into English.
import ./plan { Plan }
import ./sentence { Offer, Spot, Subject, When, Who }
import ./world { Animal, Fact, Feature, Term, Topic, day_name }

pub fn of_when(when: When) -> Text {
  match when {
    :in_days(-1) => "yesterday"
    :in_days(0) => "today"
    :in_days(1) => "tomorrow"
    :in_days(2) => "the day after tomorrow"
    :in_days(3) => "in three days"
    :in_days(4) => "in four days"
    :in_days(5) => "in five days"
    :in_days(count) => "in {count} days"
    :on(day) => day_name(day)
  }
}

fn of_who(who: Who) -> Text {
  match who {
    :i => "I"
    :you => "you"
    :named(animal) => animal.title
  }
}

fn of_spot(spot: Spot) -> Text {
  match spot {
    :home_of(:i) => "my place"
    :home_of(:you) => "your place"
    :home_of(:named(animal)) => animal.home.title
    :at(place) => place.title
  }
}

// This finishes a phrase such as "I cannot come".
pub fn of_offer(offer: Offer) -> Text {
  match offer {
    :day(:on(day)) => "on {day_name(day)}"
    :day(when) => of_when(when)
    :hour(hour) => "at {hour.name}"
    :rope(spot) => "to {of_spot(spot)}"
  }
}

table to_be(who: Who) -> Str {
  :i   => "am"
  :you => "are"
  else => "is"
}

fn to_have(who: Who) -> Str {
  if who is :named(_) { "has" } else { "have" }
}

fn to_be_able(is_so: Bool) -> Str {
  if is_so { "can" } else { "cannot" }
}

// This finishes a phrase that begins with `who`.
pub fn of_feature(who: Who, feature: Feature, is_so: Bool) -> Text {
  match (feature, is_so) {
    (:trunk, true) => "{to_have(who)} a trunk"
    (:trunk, false) => "{to_have(who)} no trunk"
    (:big_ears, true) => "{to_have(who)} big ears"
    (:big_ears, false) => "{to_have(who)} tiny ears"
    (:fur, true) => "{to_have(who)} fur"
    (:fur, false) => "{to_have(who)} no fur"
    (:bulk, true) => "{to_be(who)} enormous"
    (:bulk, false) => "{to_be(who)} small"
    (:swimming, _) => "{to_be_able(is_so)} swim"
    (:singing, _) => "{to_be_able(is_so)} sing"
  }
}

pub fn of_subject(subject: Subject, is_so: Bool) -> Text {
  match subject {
    :has(who, feature) => "{of_who(who)} {of_feature(who, feature, is_so)}"
    :rain(when) if is_so => "{of_when(when)} is a wet day"
    :rain(when) => "{of_when(when)} is a dry day"
    :market(when) if is_so => "{of_when(when)} is market day"
    :market(when) => "{of_when(when)} is not market day"
    :can_come(who, offer) => "{of_who(who)} {to_be_able(is_so)} come {of_offer(offer)}"
  }
}

pub fn of_fact(fact: Fact) -> Text {
  of_subject(as_subject(fact.topic, animal => :named(animal)), fact.is_so)
}

// What a giant knows to be so, when it has doubted a fact.
pub fn of_truth(doubt: Fact) -> Text { of_fact(Fact { ..doubt, is_so: not doubt.is_so }) }

pub fn of_term(term: Term) -> Text {
  match term {
    :day(day) => day_name(day)
    :hour(hour) => hour.name
    :rope(place) => place.title
  }
}

// Each of these is none until it's agreed.
pub data PlanWords { day: Text?, hour: Text?, rope: Text? }

pub fn of_plan(plan: Plan) -> PlanWords {
  PlanWords {
    day: plan.day.map(day => of_term(:day(day))),
    hour: plan.hour.map(hour => of_term(:hour(hour))),
    rope: plan.rope.map(place => of_term(:rope(place))),
  }
}

// The offer that means this term in any letter.
pub fn by_name(term: Term) -> Offer {
  match term {
    :day(day) => :day(:on(day))
    :hour(hour) => :hour(hour)
    :rope(place) => :rope(:at(place))
  }
}

// `refer_to` chooses the word for an animal.
pub fn as_subject(topic: Topic, refer_to: fn(Animal) -> Who) -> Subject {
  match topic {
    :has(animal, feature) => :has(refer_to(animal), feature)
    :rain(day) => :rain(:on(day))
    :market(day) => :market(:on(day))
    :can_come(animal, term) => :can_come(refer_to(animal), by_name(term))
  }
}

expect of_fact(Fact { topic: :has(:hare, :trunk), is_so: false }) == "Hare has no trunk"
expect of_fact(Fact { topic: :rain(2), is_so: true }) == "Tuesday is a wet day"
expect of_subject(:has(:you, :bulk), false) == "you are small"
expect of_subject(:can_come(:i, :day(:on(5))), false) == "I cannot come on Friday"
