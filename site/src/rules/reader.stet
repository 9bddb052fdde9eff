// A giant as the reader of Hare's letters.
import ./knowledge { Almanac, Knowledge }
import ./meaning { proposes, rudeness, states }
import ./plan { Plan, is_same_kind }
import ./sentence { Heading, Sentence }
import ./world { Day, Fact, Giant, Term, Topic }

// At this temper a giant is cross enough to pull, and at its negative the giant is fond of Hare.
pub const full_temper = 3

pub type Temper = Int where -full_temper <= it <= full_temper

// How a giant starts the week.
pub data Character { temper: Temper, refuses: List<Term> }

pub type Answer = agreed | cannot_come | out_of_range

pub data Verdict { term: Term, answer: Answer }

// What a giant made of one sentence. `doubt` is what it said that the giant knows to be false.
pub data Reaction { doubt: Fact?, verdicts: List<Verdict>, sting: Int }

pub type Reader {
  pub readonly giant: Giant,
  pub readonly last_day: Day,
  pub readonly knows: Knowledge,
  pub readonly doubts: List<Fact>,
  pub readonly temper: Temper,
  pub readonly plan: Plan,
}
  // Behind each step of suspicion is a statement whose opposite the giant knows.
  claim every doubt in @doubts { @knows.answer(doubt.topic) == some(not doubt.is_so) }
  // A giant never plans to go when or where it says that it won't.
  claim every term: Term {
    if @plan.includes(term) { @knows.answer(:can_come(@giant.animal, term)) == some(true) }
  }

// Besides what everyone knows, a giant knows when and where it can come this week.
pub spec fn known_at_first(
  giant: Giant,
  character: Character,
  almanac: Almanac,
  topic: Topic,
) -> Bool? {
  :can_come(animal, term) = topic else return knowledge.known_to_all(almanac, topic)
  if animal != giant.animal { return none }
  if character.refuses.has(term) { return false }
  if term is :day(day) and not (world.sunday <= day <= world.saturday) { none } else { true }
}

pub fn Reader.new(giant: Giant, character: Character, almanac: Almanac) -> Reader {
  claim result.giant == giant and result.suspicion() == 0
  claim result.temper == character.temper and result.plan == Plan {}
  claim result.last_day == almanac.last_day
  claim every topic: Topic {
    result.knows.answer(topic) == known_at_first(giant, character, almanac, topic)
  }

  var knows = Knowledge.common(almanac)
  knows.learn_all(diary(giant, character.refuses, is_so: false))

  // It knows that all the rest would suit it, so Hare can't talk it out of its own word.
  knows.learn_all(diary(giant, world.all_terms(), is_so: true))
  Reader {
    giant,
    last_day: almanac.last_day,
    knows,
    doubts: [],
    temper: character.temper,
    plan: Plan {},
  }
}

fn diary(giant: Giant, terms: [Term], is_so: Bool) -> List<Fact> {
  terms.map(term => Fact { topic: :can_come(giant.animal, term), is_so })
}

pub fn Reader.suspicion(self) -> Int { @doubts.size }

pub fn Reader.is_cross(self) -> Bool { @temper == full_temper }

pub fn Reader.is_fond(self) -> Bool { @temper == -full_temper }

// The days, hours and ropes that the giant won't agree to.
pub fn Reader.refusals(self) -> List<Term> {
  @knows.facts().filter_map(fact => {
    :can_come(animal, term) = fact.topic else return none
    if animal == @giant.animal and not fact.is_so { some(term) } else { none }
  })
}

// Reads one sentence of a letter from Hare. A giant frowns at the part that can't be true, and
// still takes in the rest.
pub fn Reader.read(edit self, sentence: Sentence, date: Day) -> Reaction {
  spec from_hare = Heading { from: :hare, to: old @giant.animal, date }
  spec has_conflict = any fact: Fact {
    states(sentence, from_hare, fact) and (old @knows).answer(fact.topic) == some(not fact.is_so)
  }

  claim @suspicion() == old @suspicion() + (if has_conflict { 1 } else { 0 })
  claim (result.doubt is not none) == has_conflict
  claim if result.doubt is some(doubt) {
    states(sentence, from_hare, doubt) and @doubts == old @doubts + [doubt]
  }

  claim if result.doubt is none { @doubts == old @doubts }

  // No letter can talk a giant out of what it knows.
  claim every topic: Topic {
    if (old @knows).answer(topic) is some(known) { @knows.answer(topic) == some(known) }
  }

  // It learns all that it's told, and nothing else.
  claim every fact: Fact {
    if states(sentence, from_hare, fact) { @knows.answer(fact.topic) is not none }
  }

  claim every topic: Topic {
    if (old @knows).answer(topic) is none and @knows.answer(topic) is some(is_so) {
      states(sentence, from_hare, Fact { topic, is_so })
    }
  }

  // It answers each proposal, and agrees to just those that suit it and are still to come.
  claim every term: Term {
    result.verdicts.any(verdict => verdict.term == term) == proposes(sentence, from_hare, term)
  }

  claim every verdict in result.verdicts {
    (verdict.answer == :agreed)
      == (@knows.answer(:can_come(@giant.animal, verdict.term)) == some(true)
        and (if verdict.term is :day(day) { date < day <= @last_day }))
  }

  // Its plan has the last day, hour and rope that it agreed to, and so only what was proposed.
  claim every term: Term {
    match last_agreed(result.verdicts, term) {
      some(agreed) => @plan.includes(term) == (agreed.term == term)
      none => @plan.includes(term) == (old @plan).includes(term)
    }
  }

  claim every term: Term {
    if @plan.includes(term) {
      (old @plan).includes(term) or proposes(sentence, from_hare, term)
    }
  }

  claim result.sting == rudeness(sentence, from_hare)
  claim @temper == (old @temper + result.sting).clamp(-full_temper, full_temper)

  // Being rude, or being nice, is never suspicious in itself.
  claim if sentence.says.all(statement => statement is :mocks(_) | :praises(_)) {
    @suspicion() == old @suspicion()
  }

  claim @giant == old @giant and @last_day == old @last_day

  heading = Heading { from: :hare, to: @giant.animal, date }
  facts = sentence.facts(heading)
  doubt = facts.first_where(fact => @knows.conflicts_with(fact))
  if doubt is some(fact) { @doubts.push(fact) }
  @knows.learn_all(facts)

  verdicts = sentence.proposals(heading).map(term => Verdict { term, answer: @answer(term, date) })
  for verdict in verdicts {
    if verdict.answer == :agreed { @plan.agree(verdict.term) }
  }

  sting = sentence.sting(heading)
  @temper = (@temper + sting).clamp(-full_temper, full_temper)
  Reaction { doubt, verdicts, sting }
}

spec fn last_agreed(verdicts: [Verdict], like: Term) -> Verdict? {
  verdicts.last_where(verdict => verdict.answer == :agreed and is_same_kind(verdict.term, like))
}

// Letters are read at nightfall, so the day of the letter itself is already too late.
pub fn Reader.answer(self, term: Term, date: Day) -> Answer {
  if term is :day(day) and not (date < day <= @last_day) { return :out_of_range }
  if @knows.answer(:can_come(@giant.animal, term)) == some(true) { :agreed } else { :cannot_come }
}

// Forgets a day that has come without the rest of the plan being settled.
pub fn Reader.wake(edit self, today: Day) {
  claim identical(self, Reader { ..old self, plan: @plan })
  claim @plan.hour == old @plan.hour and @plan.rope == old @plan.rope
  claim if old @plan.day == today { @plan.day is none } else { @plan.day == old @plan.day }

  if @plan.day == today { @plan.day = none }
}
