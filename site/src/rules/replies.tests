import ./world { friday, thursday, tuesday }

fn agreeing(term: Term) -> Reaction {
  Reaction { doubt: none, verdicts: [Verdict { term, answer: :agreed }], sting: 0 }
}

fn doubting(doubt: Fact) -> Reaction { Reaction { doubt, verdicts: [], sting: 0 } }

fn texts(giant: Giant, reactions: [Reaction], plan: Plan) -> List<Text> {
  to_letter(giant, reactions, plan, tuesday).map(reply => reply.text)
}

test "a giant repeats only the terms that still stand, and each just once" {
  reactions = [agreeing(:day(friday)), agreeing(:day(thursday)), agreeing(:day(thursday))]
  expect texts(:hippo, reactions, Plan { day: thursday })
    == ["Right, see you the day after tomorrow."]
}

test "homes are here and your place" {
  expect texts(:elephant, [agreeing(:rope(:baobab))], Plan { rope: :baobab })
    == ["I shall await you here."]
  expect texts(:hippo, [agreeing(:rope(:anthill))], Plan { rope: :anthill })
    == ["I’ll come round to your place."]
  expect texts(:hippo, [agreeing(:rope(:baobab))], Plan { rope: :baobab })
    == ["See you at the baobab, then."]
}

test "a giant corrects Hare, says what won't suit, and notices silence" {
  trunk = doubting(Fact { topic: :has(:hare, :trunk), is_so: true })
  noon = Reaction {
    doubt: none,
    verdicts: [Verdict { term: :hour(:noon), answer: :cannot_come }],
    sting: 0,
  }

  expect texts(:hippo, [trunk, noon], Plan {})
    == ["Hang on, you have no trunk.", "No good, I cannot come at noon."]
  expect texts(:hippo, [], Plan {}) == ["Is anybody there?"]
}

test "a correction, as its writer meant it, is the opposite of the doubt" (
  giant: Giant,
  doubt: Fact,
) {
  heading = Heading { from: giant.animal, to: :hare, date: tuesday }
  expect correction(giant, doubt).facts(heading) == [Fact { ..doubt, is_so: not doubt.is_so }]
}

test "an agreement, as its writer meant it, is the term that was agreed" {
  giant = each(Giant.elephant, Giant.hippo)
  heading = Heading { from: giant.animal, to: :hare, date: tuesday }
  terms = world.Place.all.map(place => Term.rope(place)) + [Term.day(friday), Term.hour(:dusk)]
  for term in terms {
    expect agreement(giant, offer_for(giant, term, tuesday)).proposals(heading) == [term]
  }
}
