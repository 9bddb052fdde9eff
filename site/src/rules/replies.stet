// The sentences with which a giant answers Hare. They can be clipped like any others, so Hare can
// fish for a sentence that nobody has written yet.
import ./plan { Plan }
import ./reader { Reaction, Verdict }
import ./sentence { Heading, Offer, Sentence, Who }
import ./wording
import ./world { Animal, Day, Fact, Giant, Term }

// Answers a whole letter on the night of `date`. `plan` is what the giant has agreed to by its end.
pub fn to_letter(giant: Giant, reactions: [Reaction], plan: Plan, date: Day) -> List<Sentence> {
  if reactions.is_empty() { return [to_silence(giant)] }

  var replies = List<Sentence>()
  for reaction in reactions {
    if reaction.doubt is some(doubt) { add_once(edit replies, correction(giant, doubt)) }
    for verdict in reaction.verdicts {
      if verdict.answer == :agreed and not plan.includes(verdict.term) { continue }
      add_once(edit replies, to_proposal(giant, verdict, date))
    }
  }

  replies
}

fn add_once(edit replies: List<Sentence>, take reply: Sentence) {
  if not replies.has(reply) { replies.push(reply) }
}

fn to_silence(giant: Giant) -> Sentence {
  text = if giant == :elephant { "The post is not what it was." } else { "Is anybody there?" }
  Sentence { text, says: [] }
}

// How a giant refers to an animal when writing to Hare.
fn pronoun(giant: Giant, animal: Animal) -> Who {
  if animal == giant.animal { :i } else if animal == :hare { :you } else { :named(animal) }
}

fn correction(giant: Giant, doubt: Fact) -> Sentence {
  subject = wording.as_subject(doubt.topic, animal => pronoun(giant, animal))
  truth = wording.of_subject(subject, not doubt.is_so)
  opening = if giant == :elephant { "It is well known that" } else { "Hang on," }
  Sentence {
    text: "{opening} {truth}.",
    says: [if doubt.is_so { :denies(subject) } else { :affirms(subject) }],
  }
}

pub fn to_proposal(giant: Giant, verdict: Verdict, date: Day) -> Sentence {
  match verdict.answer {
    :agreed => agreement(giant, offer_for(giant, verdict.term, date))
    :cannot_come => {
      subject = sentence.Subject.can_come(:i, wording.by_name(verdict.term))
      opening = if giant == :elephant { "Regrettably," } else { "No good," }
      Sentence { text: "{opening} {wording.of_subject(subject, false)}.", says: [:denies(subject)] }
    }
    :out_of_range if giant == :elephant => Sentence { text: "Kindly consult a calendar.", says: [] }
    :out_of_range => Sentence { text: "Have a look at a calendar.", says: [] }
  }
}

// A giant repeats a term from its own point of view, which is what makes it risky to pass on.
fn offer_for(giant: Giant, term: Term, date: Day) -> Offer {
  match term {
    :day(day) => :day(:in_days(day - date))
    :rope(place) if place == giant.animal.home => :rope(:home_of(:i))
    :rope(place) if place == Animal.hare.home => :rope(:home_of(:you))
    else => wording.by_name(term)
  }
}

fn agreement(giant: Giant, offer: Offer) -> Sentence {
  text: Text = match (giant, offer) {
    (:elephant, :day(when)) => "Very well, I shall see you {wording.of_when(when)}."
    (:elephant, :hour(hour)) => "I shall be ready at {hour.name} precisely."
    (:elephant, :rope(:home_of(:i))) => "I shall await you here."
    (:elephant, :rope(:home_of(_))) => "I shall present myself at your place."
    (:elephant, :rope(:at(place))) => "The rope at {place.title} will serve."
    (:hippo, :day(when)) => "Right, see you {wording.of_when(when)}."
    (:hippo, :hour(hour)) => "Fine, {hour.name} it is."
    (:hippo, :rope(:home_of(:i))) => "I’ll be waiting right here."
    (:hippo, :rope(:home_of(_))) => "I’ll come round to your place."
    (:hippo, :rope(:at(place))) => "See you at {place.title}, then."
  }

  Sentence { text, says: [:proposes(offer)] }
}
