// What a giant knows, and what would conflict with it.
import ./world { Animal, Day, Fact, Feature, Topic }

pub type Knowledge { answers: Map<Topic, Bool> = Map() }

pub fn Knowledge.answer(self, topic: Topic) -> Bool? { @answers.get(topic) }

// Not knowing about something is no reason to doubt it.
pub fn Knowledge.conflicts_with(self, fact: Fact) -> Bool {
  claim result == (@answer(fact.topic) is some(known) and known != fact.is_so)

  @answers.get(fact.topic) == some(not fact.is_so)
}

// A giant believes the first thing that it hears on a topic, and never changes its mind.
pub fn Knowledge.learn(edit self, fact: Fact) {
  claim @answer(fact.topic) == some((old @answer(fact.topic)) else fact.is_so)
  claim every topic: Topic { topic == fact.topic or @answer(topic) == old @answer(topic) }

  if not @answers.has(fact.topic) { @answers[fact.topic] = fact.is_so }
}

// The facts, in the order that they were learned.
pub fn Knowledge.facts(self) -> List<Fact> { @answers.map((topic, is_so) => Fact { topic, is_so }) }

// The week's weather and markets, which are the same for everyone. The meeting has to be on or
// before `last_day`.
pub data Almanac { last_day: Day, rainy_days: List<Day>, market_days: List<Day> }
  where last_day <= world.saturday

table has_feature(animal: Animal, feature: Feature) -> Bool {
  :hare     | :big_ears or :fur                         => true
  :elephant | :trunk or :big_ears or :bulk or :swimming => true
  :hippo    | :bulk or :swimming or :singing            => true
  _         | _                                         => false
}

// What everyone by the river knows before a letter has been sent.
pub fn Knowledge.common(almanac: Almanac) -> Knowledge {
  var known = Knowledge {}
  for animal in Animal.all {
    for feature in Feature.all {
      known.learn(Fact { topic: :has(animal, feature), is_so: has_feature(animal, feature) })
    }
  }

  for day in world.sunday..=world.saturday {
    known.learn(Fact { topic: :rain(day), is_so: almanac.rainy_days.has(day) })
    known.learn(Fact { topic: :market(day), is_so: almanac.market_days.has(day) })
  }

  known
}
