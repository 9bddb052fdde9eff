// Writes the giants' news for a plot. A winning week is laid down first, and then hidden among
// decoys. Any step may hit a snag, and then the plot is given up.
import ../../rules/reader { Reader, Verdict }
import ../../rules/replies
import ../../rules/sentence { Sentence }
import ../../rules/tale { Post, Role }
import ../../rules/world { Day, Giant, Term, monday, sunday }
import ./dice { Dice }
import ./elephant
import ./hippo
import ./numbers { Number }
import ./plot { Aim, Plot, Trick, days_from, kind_of }
import ./sheaf { Sheaf, least_news }

pub data Snag {}

pub data Cloth { elephant: Role, hippo: Role, solution: List<Post> }

pub fn weave(plot: Plot, number: Number, edit dice: Dice) -> Cloth {
  readers = Giant.all.map(giant => Reader(giant, plot.character(giant), plot.almanac))
  sheaves = Giant.all.map(giant => {
    stock = dice.shuffled(stock_for(giant, number))
    Sheaf(plot.aim.level, readers[Int(giant)], readers[Int(giant.other())], stock, plot.aim.day)
  })

  var loom = Loom { aim: plot.aim, sheaves }
  for trick in plot.tricks { loom.lay_trick(trick, edit dice) }
  for author in Giant.all {
    loom.lay_plain_offers(author, edit dice)
    loom.lay_insults(author, edit dice)
    loom.lay_temptations(author, edit dice)
  }

  for author in Giant.all { loom.fill_with_decoys(author, edit dice) }

  // Where a sentence stands in its letter mustn't show what it's for.
  roles = Giant.all.map(giant => Role {
    character: plot.character(giant),
    news: loom.sheaf(giant).news.map(letter => dice.shuffled(letter)),
  })

  Cloth { elephant: roles[0], hippo: roles[1], solution: loom.solution() }
}

// Odd and even numbers take alternate sentences, so tomorrow's news isn't today's.
fn stock_for(giant: Giant, number: Number) -> List<Sentence> {
  stock = if giant == :elephant { elephant.stock[..] } else { hippo.stock[..] }
  stock.chunks(2).map(pair => pair[number % 2])
}

type Loom { aim: Aim, sheaves: List<Sheaf> }

fn Loom.sheaf(self, author: Giant) -> edit Sheaf { @sheaves[Int(author)] }

fn Loom.solution(self) -> List<Post> {
  List.filled_by(@aim.day - monday, i => Post {
    to_elephant: @sheaf(:hippo).sent[i].map(sentence => sentence.text),
    to_hippo: @sheaf(:elephant).sent[i].map(sentence => sentence.text),
  })
}

// News alone never gets both giants to agree on a term of a kind that's to be fished for. That's
// why no telling can be won without an answer.
fn Loom.can_write(self, author: Giant, sentence: Sentence, night: Day) -> Bool {
  @sheaf(author).can_write(sentence, night)
    and not @sheaf(author).reach_of(sentence, night).any(term => {
      @aim.fished.has(kind_of(term)) and @sheaf(author.other()).reach.has(term)
    })
}

// Adds a sentence that's wanted to one of these nights' letters, and returns it.
fn Loom.write(
  edit self,
  author: Giant,
  nights: [Day],
  is_wanted: fn(Sheaf, Sentence) -> Bool,
) -> Sentence? {
  (sentence, night) = try @find(author, nights, is_wanted)
  @sheaf(author).write(sentence, night)
  sentence
}

fn Loom.find(
  self,
  author: Giant,
  nights: [Day],
  is_wanted: fn(Sheaf, Sentence) -> Bool,
) -> (Sentence, Day)? {
  for sentence in @sheaf(author).unused {
    if not is_wanted(@sheaf(author), sentence) { continue }
    night = nights.first_where(it => @can_write(author, sentence, it)) else continue
    return (sentence, night)
  }

  none
}

// Writes a sentence that's wanted, and sends it safely on one of these dates, which it returns.
fn Loom.lay(
  edit self,
  author: Giant,
  dates: List<Day>,
  edit dice: Dice,
  is_wanted: fn(Sheaf, Sentence, Day) -> Bool,
  first_night: Day = sunday,
) -> Day {
  for date in dice.shuffled(dates) {
    if not @sheaf(author).has_room_on(date) { continue }
    nights = dice.shuffled(days_from(first_night, date))
    sentence = @write(
      author,
      nights,
      (sheaf, it) => is_wanted(sheaf, it, date) and sheaf.is_safe_on(it, date),
    ) else continue
    @sheaf(author).send(sentence, date)
    return date
  }

  fail Snag {}
}

// An offer may come with a kindness, if the insult that makes up for it is within the level's
// count.
fn Loom.lay_offer(
  edit self,
  author: Giant,
  term: Term,
  dates: List<Day>,
  edit dice: Dice,
  first_night: Day = sunday,
) -> Day {
  may_be_kind = @sheaf(author).insults_needed() == @aim.level.fewest_insults
    and @sheaf(author).stings().all(sting => sting >= 0)
  @lay(author, dates, edit dice, (sheaf, sentence, date) => {
    sentence.proposals(sheaf.heading_on(date)) == [term]
      and (may_be_kind or sheaf.sting(sentence) >= 0)
  }, first_night: first_night)
}

fn Loom.lay_trick(edit self, trick: Trick, edit dice: Dice) {
  asker = trick.answerer.other()
  baited_on = @lay_offer(asker, trick.bait, days_from(monday, @aim.day - 1), edit dice)
  later = days_from(baited_on + 1, @aim.day)
  answer =
    replies.to_proposal(trick.answerer, Verdict { term: trick.bait, answer: :agreed }, baited_on)
  edit sheaf = @sheaf(trick.answerer)
  date = dice.shuffled(later).first_where(it => {
    sheaf.has_room_on(it) and answer.proposals(sheaf.heading_on(it)) == [trick.term]
  }) else fail Snag {}

  sheaf.send(answer, date)
  if trick.bait == trick.term { return }

  // The answerer still has to be told the real thing. If that's a giant's home, it's named too late
  // to be answered, or there would be no need for the bait.
  first_night = if trick.term == :rope(asker.animal.home) { @aim.day - 2 } else { sunday }
  _ = @lay_offer(asker, trick.term, later, edit dice, first_night: first_night)
}

fn Loom.lay_plain_offers(edit self, author: Giant, edit dice: Dice) {
  for term in @aim.terms() {
    if @aim.fished.has(kind_of(term)) { continue }
    _ = @lay_offer(author, term, days_from(monday, @aim.day), edit dice)
  }
}

fn is_offer(sentence: Sentence) -> Bool {
  sentence.says.any(statement => statement is :proposes(_))
}

// A gentle win uses only insults that are safe on any day.
fn Loom.lay_insults(edit self, author: Giant, edit dice: Dice) {
  is_gentle = @aim.level == :gentle
  while @sheaf(author).stings().sum() < @sheaf(author).insults_needed() {
    _ = @lay(author, days_from(monday, @aim.day), edit dice, (sheaf, sentence, _) => {
      sheaf.sting(sentence) > 0
        and not is_offer(sentence)
        and (not is_gentle or sheaf.is_always_safe(sentence, sunday))
    })
  }
}

// A kindness, and a sentence that always raises a doubt, both in time to be sent.
fn Loom.lay_temptations(edit self, author: Giant, edit dice: Dice) {
  nights = days_from(sunday, @aim.day - 1)
  _ = @write(author, dice.shuffled(nights), (_, sentence) => sentence.says == [:praises(:you)])
    else fail Snag {}
  _ = @write(author, dice.shuffled(nights), (sheaf, sentence) => {
    is_description = sentence.says.any(it => it is :affirms(:has(_, _)) | :denies(:has(_, _)))
    is_description and not sheaf.is_safe_on(sentence, monday)
  }) else fail Snag {}
}

fn Loom.fill_with_decoys(edit self, author: Giant, edit dice: Dice) {
  for night in 0..@sheaf(author).news.size {
    size = least_news + dice.below(2)
    while @sheaf(author).news[night].size < size {
      _ = @write(author, [night], (sheaf, sentence) => not is_one_offer_too_many(sheaf, sentence))
        else fail Snag {}
    }
  }
}

// A decoy doesn't repeat an offer, or make a third of one kind.
fn is_one_offer_too_many(sheaf: Sheaf, decoy: Sentence) -> Bool {
  heading = sheaf.heading_on(monday)
  offer = decoy.proposals(heading).first() else return false
  made = sheaf.news.flat_map(letter => letter.flat_map(sentence => sentence.proposals(heading)))
  made.has(offer) or made.count(term => kind_of(term) == kind_of(offer)) >= 2
}
