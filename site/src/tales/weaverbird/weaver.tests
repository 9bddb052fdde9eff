// These check all 999 tellings, by having the game's own giants read each sentence. They share
// nothing with the loom's reckoning of what a sentence would do.
import codec
import json
import sha256
import ../../rules/reader { Reaction, Reader }
import ../../rules/sentence { Heading, Sentence }
import ../../rules/wording
import ../../rules/world { Day, Term, friday, saturday, thursday }
import ../grandmother
import ./elephant
import ./hippo

// A sentence of news, and how the other giant would take it on each day that it could be sent.
data Item { night: Day, sentence: Sentence, reactions: List<Reaction> }

fn items_by(game: Game, author: Giant) -> List<Item> {
  var items = List<Item>()
  for night in world.sunday..=saturday {
    for sentence in game.tale.news(author, night) {
      var reactions = List<Reaction>()
      for date in night + 1..game.tale.almanac.last_day {
        var reader = copy game.reader(author.other())
        reactions.push(reader.read(sentence, date))
      }

      items.push(Item { night, sentence, reactions })
    }
  }

  items
}

fn expect_level(number: Int, game: Game) {
  (last_day, patience, insults) =
    [(saturday, 2, [4, 5]), (thursday, 3, [2, 3]), (friday, 3, [3, 4])][number % 3]
  expect game.tale.almanac.last_day == last_day and game.tale.patience == patience
  expect insults.has(3 - game.elephant.temper) and insults.has(3 - game.hippo.temper)
  for role in [game.tale.elephant, game.tale.hippo] {
    expect role.news.size == last_day - 1 and role.news.all(letter => letter.size is 3 | 4)
  }
}

fn expect_sincere(author: Reader, items: [Item]) {
  expect Set.of(items.map(item => item.sentence.text)).size == items.size
  for item in items {
    heading = Heading { from: author.giant.animal, to: :hare, date: item.night }
    for fact in item.sentence.facts(heading) {
      expect author.knows.answer(fact.topic) == some(fact.is_so)
    }

    for term in item.sentence.proposals(heading) {
      expect not author.refusals().has(term)
      if term is :day(day) { expect item.night < day <= author.last_day }
    }
  }
}

// Whether a giant agrees doesn't depend on its earlier letters, so this is all that it could plan
// on in a week with no answer sent.
fn agreeable(items: [Item]) -> List<Term> {
  items
    .flat_map(item => item.reactions.flat_map(reaction => reaction.verdicts))
    .filter_map(verdict => if verdict.answer == :agreed { some(verdict.term) } else { none })
}

fn can_meet_without_answers(his: [Item], hers: [Item]) -> Bool {
  shared = agreeable(his).filter(term => agreeable(hers).has(term))
  shared.any(term => term is :day(_))
    and shared.any(term => term is :hour(_))
    and shared.any(term => term is :rope(_))
}

test "every telling is a puzzle of its level, written by honest giants" {
  number = each(1..=999)
  game = Game(tell(number))
  expect_level(number, game)
  news = Giant.all.map(author => items_by(game, author))
  expect not can_meet_without_answers(news[0], news[1])
  for i, author in Giant.all {
    items = news[i]
    expect_sincere(game.reader(author), items)
    expect items.any(item => item.reactions.all(reaction => reaction.sting < 0))
    expect items.any(item => item.reactions.all(reaction => reaction.doubt is not none))
    if number % 3 != 1 {
      expect not game.reader(author).refusals().is_empty()
      expect not items.any(item => item.sentence.says.any(it => it is :proposes(:day(:on(_)))))
    }

    // Answers never sting, so a spotless win has to make up the rest with insults that some day
    // would spoil.
    if number % 3 == 0 {
      always_safe = items.count(item => item.reactions.all(it => it.sting > 0 and it.doubt is none))
      expect game.reader(author.other()).temper + always_safe < 3
    }
  }
}

test "Grandmother's telling, which can be won from its news alone, wouldn't pass for Weaverbird's" {
  game = Game(grandmother.telling)
  expect can_meet_without_answers(items_by(game, :elephant), items_by(game, :hippo))
}

fn news_by(tale: Tale, author: Giant) -> List<Text> {
  role = if author == :elephant { tale.elephant } else { tale.hippo }
  role.news.flat_map(letter => letter.map(sentence => sentence.text))
}

test "the news differs from one telling to the next, and draws on all that was written" {
  tales = List.filled_by(999, i => tell(i + 1))
  news = tales.map(tale => Giant.all.flat_map(author => news_by(tale, author)).sorted())
  expect Set.of(news).size == 999
  for i, sentences in news {
    expect sentences.count(text => news[(i + 1) % 999].has(text)) * 3 <= sentences.size
  }

  used = Giant.all.map(author => Set.of(tales.flat_map(tale => news_by(tale, author))).size)
  expect used == [elephant.stock.size, hippo.stock.size] and used.all(count => count >= 80)
}

fn describe(tale: Tale) -> Text {
  almanac = tale.almanac
  giants = [tale.elephant, tale.hippo].map(
    role => (
      role.character.temper,
      role.character.refuses.map(wording.of_term),
      role.news.map(letter => letter.map(sentence => sentence.text)),
    )
  )

  json.encode((almanac.last_day, almanac.rainy_days, almanac.market_days, tale.patience, giants))
}

// If this fails, undo the edit. A new sum would mean that people's saves and links had changed.
test "each number still stands for the same telling" {
  var hash = sha256.Sha256()
  for number in 1..=999 { hash.add(describe(tell(number))) }
  expect codec.hex(hash.digest()[..8]) == "faab347383250caa"
}
