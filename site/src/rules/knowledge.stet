// What a giant knows, and what would conflict with it.
import ./world { Animal, Day, Fact, Feature, Topic }

pub type Knowledge { answers: Map<Topic, Bool> = Map() }

pub fn Knowledge.answer(self, topic: Topic) -> Bool? { @answers.get(topic) }

// Not knowing about something is no reason to doubt it.
pub fn Knowledge.conflicts_with(self, fact: Fact) -> Bool {
  claim result == (@answer(fact.topic) is some(known) and known != fact.is_so)

  @answers.get(fact.topic) == some(not fact.is_so)
}

// A giant believes the first thing that it hears on a topic, and never changes its mind.
pub fn Knowledge.learn(edit self, fact: Fact) {
  claim @answer(fact.topic) == some((old @answer(fact.topic)) else fact.is_so)
  claim every topic: Topic { topic == fact.topic or @answer(topic) == old @answer(topic) }

  if not @answers.has(fact.topic) { @answers[fact.topic] = fact.is_so }
}

pub fn Knowledge.learn_all(edit self, facts: [Fact]) {
  claim every topic: Topic {
    if old @answer(topic) is not none or not facts.any(fact => fact.topic == topic) {
      @answer(topic) == old @answer(topic)
    } else {
      @answer(topic) is some(is_so) and facts.has(Fact { topic, is_so })
    }
  }

  for fact in facts { @learn(fact) }
}

// The facts, in the order that they were learned.
pub fn Knowledge.facts(self) -> List<Fact> { @answers.map((topic, is_so) => Fact { topic, is_so }) }

// The week's weather and markets, which are the same for everyone. The meeting has to be on or
// before `last_day`.
pub data Almanac { last_day: Day, rainy_days: List<Day>, market_days: List<Day> }
  where last_day <= world.saturday

table has_feature(animal: Animal, feature: Feature) -> Bool {
  :hare     | :big_ears or :fur                         => true
  :elephant | :trunk or :big_ears or :bulk or :swimming => true
  :hippo    | :bulk or :swimming or :singing            => true
  _         | _                                         => false
}

fn descriptions() -> List<Fact> {
  claim every fact: Fact {
    result.has(fact)
      == (fact.topic is :has(animal, feature) and fact.is_so == has_feature(animal, feature))
  }

  Animal.all.flat_map(animal => Feature.all.map(feature => {
    Fact { topic: :has(animal, feature), is_so: has_feature(animal, feature) }
  }))
}

// How each animal is made, and the weather and markets of this week.
pub spec fn known_to_all(almanac: Almanac, topic: Topic) -> Bool? {
  match topic {
    :has(animal, :trunk) => animal == :elephant
    :has(animal, :big_ears) => animal != :hippo
    :has(animal, :bulk) | :has(animal, :swimming) => animal != :hare
    :has(animal, :fur) => animal == :hare
    :has(animal, :singing) => animal == :hippo
    :rain(day) if world.sunday <= day <= world.saturday => almanac.rainy_days.has(day)
    :market(day) if world.sunday <= day <= world.saturday => almanac.market_days.has(day)
    else => none
  }
}

// What everyone by the river knows before a letter has been sent.
pub fn Knowledge.common(almanac: Almanac) -> Knowledge {
  claim every topic: Topic { result.answer(topic) == known_to_all(almanac, topic) }

  var known = Knowledge {}
  known.learn_all(descriptions())
  for day in world.sunday..world.saturday + 1 {
    invariant every topic: Topic {
      if (topic is :rain(later) | :market(later)) and later >= day {
        known.answer(topic) is none
      } else {
        known.answer(topic) == known_to_all(almanac, topic)
      }
    }

    known.learn(Fact { topic: :rain(day), is_so: almanac.rainy_days.has(day) })
    known.learn(Fact { topic: :market(day), is_so: almanac.market_days.has(day) })
  }

  known
}
