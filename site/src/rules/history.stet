// How a giant's state follows from the sentences that it has read. Game claims these of both
// giants.
import ./game { Delivery, Game }
import ./meaning { proposes, rudeness, states }
import ./reader { Character, Reader, full_temper, known_at_first }
import ./sentence { Heading }
import ./tale { Tale }
import ./world { Fact, Giant, Term }

// The reader takes the letter to be from Hare, and written on the day that it was sent.
spec fn heading_of(delivery: Delivery) -> Heading {
  Heading { from: :hare, to: delivery.paste.to.animal, date: delivery.paste.date }
}

spec fn tells(delivery: Delivery, fact: Fact) -> Bool {
  states(delivery.sentence, heading_of(delivery), fact)
}

spec fn opposite(fact: Fact) -> Fact { Fact { ..fact, is_so: not fact.is_so } }

spec fn character_of(giant: Giant, tale: Tale) -> Character {
  if giant == :elephant { tale.elephant.character } else { tale.hippo.character }
}

spec fn knew_all_along(giant: Giant, tale: Tale, fact: Fact) -> Bool {
  known_at_first(giant, character_of(giant, tale), tale.almanac, fact.topic) == some(fact.is_so)
}

spec fn was_told(giant: Giant, deliveries: [Delivery], fact: Fact) -> Bool {
  any delivery in deliveries { delivery.paste.to == giant and tells(delivery, fact) }
}

spec fn believes(reader: Reader, fact: Fact) -> Bool {
  reader.knows.answer(fact.topic) == some(fact.is_so)
}

// A giant knows what it knew at first, and has a view on all that Hare has told it. It knows
// nothing else, such as what Hare told the other giant.
pub spec fn knows_its_letters(reader: Reader, tale: Tale, deliveries: [Delivery]) -> Bool {
  every fact: Fact {
    if knew_all_along(reader.giant, tale, fact) {
      believes(reader, fact)
    } else if was_told(reader.giant, deliveries, fact) {
      believes(reader, fact) or believes(reader, opposite(fact))
    } else {
      not believes(reader, fact)
    }
  }
}

// A doubted sentence states the opposite of something that its reader knew all along, or was told
// in an earlier sentence. Any other sentence agrees with what it knew all along, and is believed,
// as far as it agrees with itself.
pub spec fn doubts_fairly(reader: Reader, tale: Tale, deliveries: [Delivery]) -> Bool {
  every i, delivery in deliveries {
    if delivery.paste.to == reader.giant {
      match delivery.reaction.doubt {
        some(doubt) => tells(delivery, doubt)
          and believes(reader, opposite(doubt))
          and (knew_all_along(reader.giant, tale, opposite(doubt))
            or was_told(reader.giant, deliveries[..i], opposite(doubt)))
        none => every fact: Fact {
          if tells(delivery, fact) {
            not knew_all_along(reader.giant, tale, opposite(fact))
              and (believes(reader, fact) or tells(delivery, opposite(fact)))
          }
        }
      }
    }
  }
}

spec fn was_offered(giant: Giant, deliveries: [Delivery], term: Term) -> Bool {
  any delivery in deliveries {
    delivery.paste.to == giant and proposes(delivery.sentence, heading_of(delivery), term)
  }
}

// A giant plans on nothing that wasn't proposed in one of its own letters.
pub spec fn plans_by_its_letters(reader: Reader, deliveries: [Delivery]) -> Bool {
  every term: Term {
    if reader.plan.includes(term) { was_offered(reader.giant, deliveries, term) }
  }
}

// Each insult or kindness moves its reader's temper by one, as far as the scale goes.
pub spec fn temper_after(giant: Giant, tale: Tale, deliveries: [Delivery]) -> Int {
  last = deliveries.last() else return character_of(giant, tale).temper
  before = temper_after(giant, tale, deliveries[..deliveries.size - 1])
  if last.paste.to != giant { return before }
  max(-full_temper, min(before + rudeness(last.sentence, heading_of(last)), full_temper))
}

// Hare is held to an earlier letter: if a giant took a sentence without a doubt, it doubts any
// later one that says the opposite.
pub proof fn hare_is_held_to_his_word(game: Game, earlier: Size, later: Size, fact: Fact) {
  require earlier < later < game.deliveries.size

  spec first = game.deliveries[earlier]
  spec second = game.deliveries[later]

  require first.paste.to == second.paste.to and first.reaction.doubt is none
  require tells(first, fact) and not tells(first, opposite(fact))
  require tells(second, opposite(fact)) and not tells(second, fact)

  claim second.reaction.doubt is not none
}

// Whatever else has been sent, "my trunk" raises a doubt.
pub proof fn a_trunk_gives_hare_away(game: Game, at: Size) {
  require at < game.deliveries.size
  require game.deliveries[at].sentence.says.has(:affirms(:has(:i, :trunk)))

  claim game.deliveries[at].reaction.doubt is not none

  prove tells(game.deliveries[at], Fact { topic: :has(:hare, :trunk), is_so: true })
}

// There's no win by accident. Each giant was sent that day, that hour and that rope, and neither
// had said that it wouldn't come then or there.
pub proof fn a_win_was_arranged(game: Game, giant: Giant) {
  require game.ending() == some(:tug_of_war)

  claim game.elephant.plan.hour is some(hour)
    and game.hippo.plan.rope is some(rope)
    and every term in [Term.day(game.today), :hour(hour), :rope(rope)] {
      was_offered(giant, game.deliveries, term)
        and not character_of(giant, game.tale).refuses.has(term)
    }

  prove every term in character_of(giant, game.tale).refuses {
    believes(game.reader(giant), Fact { topic: :can_come(giant.animal, term), is_so: false })
  }
}
