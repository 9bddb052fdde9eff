// One giant's news while it's being woven, and what Hare could do with it.
import ../../rules/mailbag { clippings_per_letter }
import ../../rules/reader { Reader, full_temper }
import ../../rules/sentence { Heading, Sentence }
import ../../rules/world { Day, Term, monday }
import ./numbers { Level }
import ./plot { days_from }

pub const least_news = 3
const most_news = 4

// `author` and `reader` are the two giants as they start the week.
pub type Sheaf {
  level: Level,
  author: Reader,
  reader: Reader,
  pub readonly unused: List<Sentence>,
  // What the author writes each night, from Sunday on.
  pub readonly news: List<List<Sentence>>,
  // What the reader is sent on each day of the winning week, from Monday on.
  pub readonly sent: List<List<Sentence>>,
  // Every term that the news could get the reader to agree to, on whichever day it's sent.
  pub readonly reach: List<Term> = [],
  steady_insults: Int = 0,
}

pub fn Sheaf.new(
  level: Level,
  take author: Reader,
  take reader: Reader,
  take stock: List<Sentence>,
  meeting: Day,
) -> Sheaf {
  news = List.filled(level.last_day - monday, List<Sentence>())
  sent = List.filled(meeting - monday, List<Sentence>())
  Sheaf { level, author, reader, unused: stock, news, sent }
}

pub fn Sheaf.heading_on(self, date: Day) -> Heading {
  Heading { from: :hare, to: @reader.giant.animal, date }
}

pub fn Sheaf.sting(self, sentence: Sentence) -> Int { sentence.sting(@heading_on(monday)) }

pub fn Sheaf.is_safe_on(self, sentence: Sentence, date: Day) -> Bool {
  not sentence.facts(@heading_on(date)).any(fact => @reader.knows.conflicts_with(fact))
}

// The days on which a night's news can be sent.
pub fn Sheaf.dates_after(self, night: Day) -> List<Day> { days_from(night + 1, @level.last_day) }

pub fn Sheaf.is_always_safe(self, sentence: Sentence, night: Day) -> Bool {
  @dates_after(night).all(date => @is_safe_on(sentence, date))
}

fn Sheaf.is_steady_insult(self, sentence: Sentence, night: Day) -> Bool {
  @sting(sentence) > 0 and @is_always_safe(sentence, night)
}

fn would_agree(reader: Reader, term: Term, date: Day) -> Bool {
  reader.answer(term, date) == :agreed
}

pub fn Sheaf.reach_of(self, sentence: Sentence, night: Day) -> List<Term> {
  @dates_after(night).flat_map(date => {
    sentence.proposals(@heading_on(date)).filter(term => would_agree(@reader, term, date))
  })
}

// The author knows that it's true, and would agree to whatever it proposes.
fn Sheaf.is_sincere(self, sentence: Sentence, night: Day) -> Bool {
  heading = Heading { from: @author.giant.animal, to: :hare, date: night }
  sentence.facts(heading).all(fact => @author.knows.answer(fact.topic) == some(fact.is_so))
    and sentence.proposals(heading).all(term => would_agree(@author, term, night))
}

// How many more insults than the reader needs may be safe on every day. A fiendish telling has too
// few, so a spotless win has to pick the right day for another.
table spare_insults(level: Level) -> Int {
  :gentle   => 2
  :tricky   => 1
  :fiendish => -1
}

pub fn Sheaf.insults_needed(self) -> Int { full_temper - @reader.temper }

pub fn Sheaf.can_write(self, sentence: Sentence, night: Day) -> Bool {
  if @news[night].size == most_news or not @is_sincere(sentence, night) { return false }
  names_a_day = sentence.says.any(statement => statement is :proposes(:day(:on(_))))
  if names_a_day and @level != :gentle { return false }
  @steady_insults < @insults_needed() + spare_insults(@level)
    or not @is_steady_insult(sentence, night)
}

pub fn Sheaf.write(edit self, take sentence: Sentence, night: Day) {
  @unused.retain(other => other.text != sentence.text)
  @reach += @reach_of(sentence, night)
  if @is_steady_insult(sentence, night) { @steady_insults += 1 }
  @news[night].push(sentence)
}

pub fn Sheaf.has_room_on(self, date: Day) -> Bool {
  @sent[date - monday].size < clippings_per_letter
}

pub fn Sheaf.send(edit self, take sentence: Sentence, date: Day) {
  @sent[date - monday].push(sentence)
}

// The sting of each sentence that's sent.
pub fn Sheaf.stings(self) -> List<Int> {
  @sent.flat_map(letter => letter.map(sentence => @sting(sentence)))
}
