// A sentence's meaning is written by hand beside its text, so these check that the two agree.
import ../rules/game { Game }
import ../rules/playing { send }
import ../rules/pointers { Pointer }
import ../rules/sentence { Heading, Offer, Sentence, Statement, When }
import ../rules/world { Fact, Giant, Hour, Place, Term, day_name }
import ./english
import ./weaverbird/elephant
import ./weaverbird/hippo

data Line { telling: Telling, author: Giant, night: Int, sentence: Sentence }

fn all_lines() -> List<Line> {
  var lines = List<Line>()
  for telling in handwritten {
    for author in Giant.all {
      for night in world.sunday..=world.saturday {
        for sentence in telling.tale().news(author, night) {
          lines.push(Line { telling, author, night, sentence })
        }
      }
    }
  }

  lines
}

// All that a giant writes in any telling, Weaverbird's included.
fn sentences_by(author: Giant) -> List<Sentence> {
  stock = if author == :elephant { elephant.stock } else { hippo.stock }
  all_lines().filter(line => line.author == author).map(line => line.sentence) + stock
}

fn all_sentences() -> List<Sentence> { Giant.all.flat_map(sentences_by) }

test "no sentence is written twice, so all of Weaverbird's are new" {
  texts = all_sentences().map(sentence => sentence.text)
  expect Set.of(texts).size == texts.size
}

test "a sentence means just what its words say, in the same tone" {
  for sentence in all_sentences() {
    text = sentence.text
    expect (text, english.meaning_of(text)) == (text, Set.of(sentence.says))
  }
}

test "a sentence is one insult or one kindness at most" {
  for sentence in all_sentences() {
    remarks = sentence.says.count(statement => statement is :mocks(_) | :praises(_))
    expect remarks <= 1
  }
}

test "whenever Elephant mentions his trunk, passing it on gives Hare away" {
  boasts =
    all_lines().filter(line => line.author == :elephant and line.sentence.text.contains("trunk"))
  expect handwritten.all(telling => boasts.any(line => line.telling == telling))
  for line in boasts {
    var game = Game(line.telling.tale())
    while game.today <= line.night { game.post() }
    send(edit game, [], [line.sentence.text])
    expect game.hippo.doubts == [Fact { topic: :has(:hare, :trunk), is_so: true }]
  }
}

test "in Weaverbird's tellings too, Elephant's own trunk always means that the writer has one" {
  boasts = elephant.stock.filter(sentence => sentence.text.contains("my trunk"))
  expect boasts.size > 0 and boasts.all(boast => boast.says.has(:affirms(:has(:i, :trunk))))
}

// The day, hour or rope that a statement is about.
fn offer_in(statement: Statement) -> Offer? {
  match statement {
    :proposes(offer) => offer
    :affirms(subject) | :denies(subject) => match subject {
      :rain(when) | :market(when) => Offer.day(when)
      :can_come(_, offer) => offer
      :has(_, _) => none
    }
    else => none
  }
}

// The days, hours and ropes that are mentioned in a text.
fn offers_in(text: Str) -> List<Offer> {
  lower = text.lower_ascii()
  var offers = List<Offer>()
  for piece in pointers.pieces(text) {
    if piece.pointer is some(:when(when)) { offers.push(:day(when)) }
    if piece.pointer is some(:spot(spot)) { offers.push(:rope(spot)) }
  }

  for day in world.sunday..=world.saturday {
    if text.contains(day_name(day)) { offers.push(:day(:on(day))) }
  }

  for hour in Hour.all {
    if lower.contains(hour.name) { offers.push(:hour(hour)) }
  }

  for place in Place.all {
    if lower.contains(place.title) { offers.push(:rope(:at(place))) }
  }

  offers
}

test "a sentence means just the days, hours and ropes that it mentions" {
  for sentence in all_sentences() {
    text = sentence.text
    meant = sentence.says.filter_map(offer_in)
    expect (text, Set.of(offers_in(text))) == (text, Set.of(meant))
  }
}

test "a sentence about I or you has the word" {
  for sentence in all_sentences() {
    words = pointers.pieces(sentence.text).filter_map(piece => piece.pointer)
    for statement in sentence.says {
      (:affirms(:has(who, _)) | :denies(:has(who, _)) | :denies(:can_come(who, _))) =
        statement else continue
      expect who is :named(_) or words.has(Pointer.who(who))
    }
  }
}

test "the giants never lie, so every conflict is made in transit" {
  for line in all_lines() {
    knows = Game(line.telling.tale()).reader(line.author).knows
    heading = Heading { from: line.author.animal, to: :hare, date: line.night }
    expect line.sentence.facts(heading).filter(fact => knows.conflicts_with(fact)) == []
  }
}

test "there's news for every morning of the week, and for no other" {
  for telling in handwritten {
    tale = telling.tale()
    mornings = tale.almanac.last_day - world.monday
    expect tale.elephant.news.size == mornings and tale.hippo.news.size == mornings
  }
}

fn suit_both(telling: Telling) -> List<Term> {
  game = Game(telling.tale())
  refused = game.elephant.refusals() + game.hippo.refusals()
  world.all_terms().filter(term => not refused.has(term))
}

test "the giants refuse what the openings and hints say that they do" {
  expect suit_both(:grandmother) == world.all_terms()
  expect suit_both(:crocodile).filter(term => term is not :day(_))
    == [:hour(:dusk), :rope(:anthill)]
  expect suit_both(:tortoise).filter(term => term is :hour(_)) == [:hour(:dawn)]
}

// The claims about earlier letters leave out a sentence that says both a thing and its opposite.
test "no sentence contradicts itself, on whichever day it's sent" {
  author = each(Giant.elephant, Giant.hippo)
  for sentence in sentences_by(author) {
    for date in world.monday..=world.saturday {
      facts = sentence.facts(Heading { from: :hare, to: author.other().animal, date })
      expect Set.of(facts.map(fact => fact.topic)).size == facts.size
    }
  }
}

test "a save's name for a telling reads back, and the three old names are as they were" {
  expect json.encode(handwritten) == `["grandmother","crocodile","tortoise"]`
  expect json.encode(numbered(8)) == `{"weaverbird":"008-008"}`
  all = handwritten + List.filled_by(999, i => numbered(i + 1))
  expect json.decode<List<Telling>>(json.encode(all)) == all
}

test "a name with a slip in its number is no other telling's" {
  serial = each("", "8", "008", "8-8", "008-009", "08-008", "000-000", "1000-1000")
  expect json.try_decode<Telling>(json.fill(`{"weaverbird":?}`, serial)) is none
}
