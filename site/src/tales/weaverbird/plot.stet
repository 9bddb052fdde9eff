// All that's settled about a telling before its letters are written.
import ../../rules/knowledge { Almanac }
import ../../rules/reader { Character, full_temper }
import ../../rules/world { Animal, Day, Giant, Hour, Place, Term, sunday, tuesday }
import ./dice { Dice }
import ./numbers { Level }

pub type Kind = day | hour | rope

pub table kind_of(term: Term) -> Kind {
  :day(_)  => :day
  :hour(_) => :hour
  :rope(_) => :rope
}

// The meeting to aim for, and which of its terms can't be settled without a giant's answer. This is
// drawn only once, so the tellings don't drift toward those that are easy to weave.
pub data Aim { level: Level, day: Day, hour: Hour, rope: Place, fished: List<Kind> }

table fishing_choices(level: Level) -> List<List<Kind>> {
  :gentle   => [[:hour], [:hour], [:rope], [:rope], [:day]]
  :tricky   => [[:rope], [:day], [:hour, :rope], [:day, :hour], [:day, :rope]]
  :fiendish => [[:day], [:hour, :rope], [:day, :hour], [:day, :rope], [:day, :hour, :rope]]
}

pub fn Aim.draw(level: Level, edit dice: Dice) -> Aim {
  is_early = level != :gentle and dice.below(4) == 0
  day = if is_early { level.last_day - 1 } else { level.last_day }
  hour = dice.pick(Hour.all)
  rope = dice.pick(Place.all)
  Aim { level, day, hour, rope, fished: dice.pick(fishing_choices(level)) }
}

pub fn Aim.terms(self) -> List<Term> { [:day(@day), :hour(@hour), :rope(@rope)] }

// Hare gets `answerer` to agree to `bait`, and sends the answer on, where it proposes `term`.
pub data Trick { term: Term, answerer: Giant, bait: Term }

fn Trick.draw(term: Term, edit dice: Dice) -> Trick {
  // A giant calls its own home "here", so only its guest's answer can name it.
  answerer = dice.pick(Giant.all.filter(giant => term != :rope(giant.animal.home)))
  bait: Term = match term {
    // An answer counts the days from its own night, so it always slips later.
    :day(day) => :day(tuesday + dice.below(day - tuesday))
    // The answer will say "here".
    :rope(:anthill) => :rope(answerer.animal.home)
    // The answer will name the place, or else say "your place".
    :rope(:baobab | :wallow) => dice.pick([term, :rope(Animal.hare.home)])
    :rope(:ford) | :hour(_) => term
  }

  Trick { term, answerer, bait }
}

pub data Plot {
  aim: Aim,
  tricks: List<Trick>,
  almanac: Almanac,
  elephant: Character,
  hippo: Character,
}

pub fn Plot.character(self, giant: Giant) -> read Character {
  if giant == :elephant { @elephant } else { @hippo }
}

pub fn Plot.draw(aim: Aim, edit dice: Dice) -> Plot {
  tricks = aim.terms()
    .filter(term => aim.fished.has(kind_of(term)))
    .map(term => Trick.draw(term, edit dice))
  last_day = aim.level.last_day
  wet_count = 2 + dice.below(2)
  rainy_days = some_days(wet_count, last_day, edit dice)
  market_days = some_days(2, last_day, edit dice)
  busy = dice.pick(Giant.all)
  elephant = draw_character(:elephant, aim, busy, edit dice)
  hippo = draw_character(:hippo, aim, busy, edit dice)
  Plot { aim, tricks, almanac: Almanac { last_day, rainy_days, market_days }, elephant, hippo }
}

fn some_days(count: Int, last_day: Day, edit dice: Dice) -> List<Day> {
  dice.shuffled(days_from(sunday, last_day + 1))[..count].sorted()
}

// This stops short of `end`.
pub fn days_from(first: Day, end: Day) -> List<Day> {
  var days = List<Day>()
  for day in first..end { days.push(day) }
  days
}

table fewest_refusals(level: Level) -> Int {
  :gentle   => 0
  :tricky   => 1
  :fiendish => 2
}

// If the meeting is before the last day, that's because the `busy` giant won't come then.
fn draw_character(giant: Giant, aim: Aim, busy: Giant, edit dice: Dice) -> Character {
  level = aim.level
  unwanted = dice.shuffled(world.all_terms().filter(term => {
    if term is :day(day) { return tuesday <= day < aim.day }
    not aim.terms().has(term) and term != :rope(giant.animal.home)
  }))

  var refuses: List<Term> = copy unwanted[..fewest_refusals(level) + dice.below(2)]
  if giant == busy and aim.day < level.last_day {
    _ = refuses.pop()
    refuses.push(:day(level.last_day))
  }

  Character {
    temper: full_temper - level.fewest_insults - dice.below(2),
    refuses: world.all_terms().filter(term => refuses.has(term)),
  }
}
