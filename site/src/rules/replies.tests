import ../tales/english
import ./pointers { Pointer }
import ./reader { Answer }
import ./world { Feature, Hour, Place, Topic, friday, monday, saturday, sunday, thursday, tuesday }

fn agreeing(term: Term) -> Reaction {
  Reaction { doubt: none, verdicts: [Verdict { term, answer: :agreed }], sting: 0 }
}

fn doubting(doubt: Fact) -> Reaction { Reaction { doubt, verdicts: [], sting: 0 } }

fn texts(giant: Giant, reactions: [Reaction], plan: Plan) -> List<Text> {
  to_letter(giant, reactions, plan, tuesday).map(reply => reply.text)
}

test "a giant repeats only the terms that still stand, and each just once" {
  reactions = [agreeing(:day(friday)), agreeing(:day(thursday)), agreeing(:day(thursday))]
  expect texts(:hippo, reactions, Plan { day: thursday })
    == ["Right, see you the day after tomorrow."]
}

test "homes are here and your place" {
  expect texts(:elephant, [agreeing(:rope(:baobab))], Plan { rope: :baobab })
    == ["I shall await you here."]
  expect texts(:hippo, [agreeing(:rope(:anthill))], Plan { rope: :anthill })
    == ["I’ll come round to your place."]
  expect texts(:hippo, [agreeing(:rope(:baobab))], Plan { rope: :baobab })
    == ["See you at the baobab, then."]
}

test "a giant corrects Hare, says what won't suit, and notices silence" {
  trunk = doubting(Fact { topic: :has(:hare, :trunk), is_so: true })
  noon = Reaction {
    doubt: none,
    verdicts: [Verdict { term: :hour(:noon), answer: :cannot_come }],
    sting: 0,
  }

  expect texts(:hippo, [trunk, noon], Plan {})
    == ["Hang on, you have no trunk.", "No good, I cannot come at noon."]
  expect texts(:hippo, [], Plan {}) == ["Is anybody there?"]
}

test "a correction, as its writer meant it, is the opposite of the doubt" (
  giant: Giant,
  doubt: Fact,
) {
  heading = Heading { from: giant.animal, to: :hare, date: tuesday }
  expect correction(giant, doubt).facts(heading) == [Fact { ..doubt, is_so: not doubt.is_so }]
}

test "an agreement, as its writer meant it, is the term that was agreed" {
  giant = each(Giant.elephant, Giant.hippo)
  heading = Heading { from: giant.animal, to: :hare, date: tuesday }
  terms = Place.all.map(place => Term.rope(place)) + [Term.day(friday), Term.hour(:dusk)]
  for term in terms {
    expect agreement(giant, offer_for(giant, term, tuesday)).proposals(heading) == [term]
  }
}

// Every day, hour and rope, with the days from `first_day` on.
fn terms_from(first_day: Day) -> List<Term> {
  world.all_terms().filter(term => not (term is :day(day) and day < first_day))
}

fn all_topics() -> List<Topic> {
  var topics = List<Topic>()
  for animal in Animal.all {
    for feature in Feature.all { topics.push(:has(animal, feature)) }
    for term in terms_from(sunday) { topics.push(:can_come(animal, term)) }
  }

  for day in sunday..=saturday { topics += [:rain(day), :market(day)] }
  topics
}

fn answer_to(giant: Giant, term: Term, answer: Answer, date: Day) -> Sentence {
  var plan = Plan {}
  if answer == :agreed { plan.agree(term) }
  reaction = Reaction { doubt: none, verdicts: [Verdict { term, answer }], sting: 0 }
  [reply] = to_letter(giant, [reaction], plan, date) else panic("a proposal gets one answer")
  reply
}

fn expect_to_mean_its_words(reply: Sentence) {
  expect (reply.text, english.meaning_of(reply.text)) == (reply.text, Set.of(reply.says))
}

test "every agreement says in words the term that was agreed, on any night" {
  giant = each(Giant.elephant, Giant.hippo)
  date = each(monday..=friday)
  for term in terms_from(date + 1) {
    reply = answer_to(giant, term, :agreed, date)
    expect_to_mean_its_words(reply)
    expect reply.proposals(Heading { from: giant.animal, to: :hare, date }) == [term]
  }
}

test "every refusal says in words the term that won't suit, and proposes nothing" {
  giant = each(Giant.elephant, Giant.hippo)
  for term in terms_from(sunday) {
    reply = answer_to(giant, term, :cannot_come, tuesday)
    expect_to_mean_its_words(reply)
    expect reply.facts(Heading { from: giant.animal, to: :hare, date: tuesday })
      == [Fact { topic: :can_come(giant.animal, term), is_so: false }]
  }
}

test "every correction says in words what it means" {
  giant = each(Giant.elephant, Giant.hippo)
  is_so = each(true, false)
  for topic in all_topics() {
    expect_to_mean_its_words(correction(giant, Fact { topic, is_so }))
  }
}

test "a grumble about the calendar or the post says nothing, and means nothing" {
  giant = each(Giant.elephant, Giant.hippo)
  grumbles = to_letter(giant, [], Plan {}, tuesday)
    + [answer_to(giant, :day(monday), :out_of_range, tuesday)]
  expect grumbles.map(reply => reply.says) == [[], []]
  for reply in grumbles { expect_to_mean_its_words(reply) }
}

test "an agreement that moves with its letter gets a pencil note, and no other does" {
  giant = each(Giant.elephant, Giant.hippo)
  for term in terms_from(tuesday) {
    reply = answer_to(giant, term, :agreed, monday)
    moving: List<Pointer> = match reply.says {
      [:proposes(:day(when))] => [:when(when)]
      [:proposes(:rope(:home_of(who)))] => [:spot(:home_of(who))]
      else => []
    }

    marked = pointers.pieces(reply.text).filter_map(piece => piece.pointer)
    expect (reply.text, marked.filter(pointer => pointer is not :who(_))) == (reply.text, moving)
  }
}
