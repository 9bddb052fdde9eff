// The game against a plain model of README.md, whose giants read the English and not its meaning.
import random { Rng }
import ../tales/english
import ../tales/samples { samples, winning_week }
import ../tales/tellings { Telling }
import ./ending { Ending }
import ./game { Game }
import ./plan { Plan }
import ./sentence { Offer, Statement, Subject, When, Who }
import ./tale { Role, Tale }
import ./week { Week }
import ./world { Animal, Day, Fact, Giant, Place, Term, Topic, monday }

data Envelope { from: Animal, to: Animal, date: Day }

// What a sentence comes to, in one envelope.
data Gist { facts: List<Fact> = [], proposals: List<Term> = [], sting: Int = 0 }

fn Envelope.animal(self, who: Who) -> Animal {
  if who is :named(animal) { animal } else if who == :i { @from } else { @to }
}

fn Envelope.day(self, when: When) -> Day {
  match when {
    :in_days(count) => @date + count
    :on(day) => day
  }
}

table home(animal: Animal) -> Place {
  :hare     => :anthill
  :elephant => :baobab
  :hippo    => :wallow
}

fn Envelope.term(self, offer: Offer) -> Term {
  match offer {
    :day(when) => :day(@day(when))
    :hour(hour) => :hour(hour)
    :rope(:home_of(who)) => :rope(home(@animal(who)))
    :rope(:at(place)) => :rope(place)
  }
}

fn Envelope.gist(self, says: Set<Statement>) -> Gist {
  var gist = Gist {}
  for statement in says {
    match statement {
      :affirms(subject) | :denies(subject) => {
        topic: Topic = match subject {
          :has(who, feature) => :has(@animal(who), feature)
          :rain(when) => :rain(@day(when))
          :market(when) => :market(@day(when))
          :can_come(who, offer) => :can_come(@animal(who), @term(offer))
        }

        gist.facts.push(Fact { topic, is_so: statement is :affirms(_) })
      }
      :proposes(offer) => {
        gist.facts.push(Fact { topic: :can_come(@from, @term(offer)), is_so: true })
        gist.proposals.push(@term(offer))
      }
      :mocks(who) => if @animal(who) == @to { gist.sting += 1 }
      :praises(who) => if @animal(who) == @to { gist.sting -= 1 }
    }
  }

  gist
}

// Reading English is slow, so each sentence is read once.
type Phrasebook { meanings: Map<Text, Set<Statement>> = Map() }

fn Phrasebook.gist(edit self, text: Text, envelope: Envelope) -> Gist {
  if not @meanings.has(text) { @meanings[text] = english.meaning_of(text) }
  envelope.gist(@meanings.get(text) else panic("it was just added"))
}

data Mind { knows: List<Fact>, suspicion: Int = 0, temper: Int, plan: Plan = Plan {} }

fn opposite(fact: Fact) -> Fact { Fact { ..fact, is_so: not fact.is_so } }

fn role(tale: Tale, giant: Giant) -> Role {
  if giant == :elephant { tale.elephant } else { tale.hippo }
}

// The model on one morning. Its minds are Elephant's and then Hippo's.
data Morning { today: Day, minds: List<Mind>, sent: List<Size>, draft: List<Size> }

fn ending_of(morning: Morning, telling: Telling) -> Ending? {
  minds = morning.minds
  out = minds.filter(mind => {
    mind.plan.day == morning.today and mind.plan.hour is not none and mind.plan.rope is not none
  })

  is_fiendish = telling is :weaverbird(serial) and serial.number % 3 == 0
  patience = if telling == :tortoise or is_fiendish { 2 } else { 3 }
  if minds.any(mind => mind.suspicion >= patience) { return :unmasked }
  if out.size == 2 and out[0].plan == out[1].plan {
    return if minds.all(mind => mind.temper == 3) { :tug_of_war } else { :friends }
  }

  if minds.all(mind => mind.temper == -3) { return :tea }
  if out.size > 0 { return :moon }
  if morning.today == telling.tale().almanac.last_day { :forgotten } else { none }
}

// Reads a giant's letter, and returns the gist of the answer that it calls for. Where a sentence
// has several conflicts, the giant may pick any, so that choice is taken from the game.
fn read_letter(
  edit mind: Mind,
  edit book: Phrasebook,
  game: Game,
  giant: Giant,
  date: Day,
) -> Gist {
  var answer = Gist {}
  for delivery in game.delivered(giant, date) {
    gist = book.gist(delivery.sentence.text, Envelope { from: :hare, to: giant.animal, date })
    conflicts = gist.facts.filter(fact => mind.knows.has(opposite(fact)))
    if not conflicts.is_empty() {
      mind.suspicion += 1
      doubt = conflicts.first_where(fact => delivery.reaction.doubt == fact) else conflicts[0]
      answer.facts.push(opposite(doubt))
    }

    mind.knows += gist.facts.filter(fact => not conflicts.has(fact))
    mind.temper = (mind.temper + gist.sting).clamp(-3, 3)
    for term in gist.proposals {
      if term is :day(day) and (day <= date or day > game.tale.almanac.last_day) { continue }
      if role(game.tale, giant).character.refuses.has(term) {
        answer.facts.push(Fact { topic: :can_come(giant.animal, term), is_so: false })
        continue
      }

      answer.proposals.push(term)
      match term {
        :day(day) => mind.plan.day = day
        :hour(hour) => mind.plan.hour = hour
        :rope(place) => mind.plan.rope = place
      }
    }
  }

  answer.proposals.retain(term => mind.plan.includes(term))
  for term in answer.proposals {
    answer.facts.push(Fact { topic: :can_come(giant.animal, term), is_so: true })
  }

  answer
}

// A giant's letter is that answer, and then its news for the night.
fn expect_letter(edit book: Phrasebook, game: Game, giant: Giant, night: Day, answer: Gist) {
  letter = game.mail.letter_from(giant, night).map(id => game.mail.clippings[id].sentence)
  news = role(game.tale, giant).news[night]
  expect letter[letter.size - news.size..] == news

  var facts = List<Fact>(), proposals = List<Term>()
  for sentence in letter[..letter.size - news.size] {
    gist = book.gist(sentence.text, Envelope { from: giant.animal, to: :hare, date: night })
    facts += gist.facts
    proposals += gist.proposals
  }

  expect Set.of(facts) == Set.of(answer.facts) and Set.of(proposals) == Set.of(answer.proposals)
}

// `game` has just posted the letters of `before`.
fn next_morning(before: Morning, edit book: Phrasebook, game: Game, telling: Telling) -> Morning {
  var after = Morning {
    ..before,
    today: before.today + 1,
    sent: before.sent + before.draft,
    draft: [],
  }

  var answers = List<Gist>()
  for i, giant in Giant.all {
    answers.push(read_letter(edit after.minds[i], edit book, game, giant, before.today))
  }

  if ending_of(after, telling) is not none { return after }
  for i, giant in Giant.all {
    expect_letter(edit book, game, giant, before.today, answers[i])
    if after.minds[i].plan.day == after.today { after.minds[i].plan.day = none }
  }

  after
}

// Whether two drafts make the same letter to each giant.
fn are_same_letters(game: Game, a: [Size], b: [Size]) -> Bool {
  Giant.all.all(giant => {
    a.filter(id => game.mail.clippings[id].author == giant)
      == b.filter(id => game.mail.clippings[id].author == giant)
  })
}

type Move = snip(Size) | put_back(Size) | move_to_front(Size) | post | take_back

// Makes the moves in a saved week and in the model, and compares them after each.
fn play_both(edit book: Phrasebook, telling: Telling, moves: [Move]) -> Ending? {
  tale = telling.tale()
  var week = Week {}, game = Game(tale), earlier = List<Morning>()
  minds = Giant.all.map(giant => Mind {
    knows: game.reader(giant).knows.facts(),
    temper: role(tale, giant).character.temper,
  })

  var now = Morning { today: monday, minds, sent: [], draft: [] }

  // For each Take back, the morning that it went to and the one that it left.
  var undone = List<(Morning, Morning)>(), can_redo = false
  for move in moves {
    // The page has no desk once the story is over.
    if ending_of(now, telling) is not none and move != :take_back { continue }
    match move {
      :snip(id) => {
        authors = game.mail.clippings.map(clipping => clipping.author)
        if id < authors.size
            and not (now.sent + now.draft).has(id)
            and now.draft.count(other => authors[other] == authors[id]) < 3 {
          now.draft.push(id)
        }

        week.snip(tale, id) catch _ { expect week.draft == now.draft }
      }
      :put_back(id) => {
        week.put_back(id)
        now.draft = now.draft.filter(other => other != id)
      }
      :move_to_front(id) => if now.draft.has(id) and now.draft[0] != id {
        week.reorder(id, now.draft[0])
        now.draft = [id] + now.draft.filter(other => other != id)
      }
      :post if can_redo => {
        week.post(tale)
        (yesterday, today) = undone.pop() else panic("a day is kept")
        earlier.push(yesterday)
        now = today
      }
      :post => {
        week.post(tale)
        undone.clear()
        earlier.push(now)
        now = next_morning(now, edit book, week.replay(tale), telling)
      }
      :take_back => {
        week.take_back(tale)
        if earlier.pop() is some(yesterday) {
          undone.push((yesterday, now))
          now = yesterday
        }
      }
    }

    game = week.replay(tale)
    can_redo = undone.last() is some((was, _)) and are_same_letters(game, was.draft, now.draft)
    expect week.can_redo(tale) == can_redo and week.kept.size == undone.size
    expect (game.today, game.ending()) == (now.today, ending_of(now, telling))
    expect game.mail.pastes.map(paste => paste.clipping) == now.sent + now.draft
    for i, giant in Giant.all {
      (reader, mind) = (game.reader(giant), now.minds[i])
      expect (reader.suspicion(), reader.temper, reader.plan)
        == (mind.suspicion, mind.temper, mind.plan)
      expect Set.of(reader.knows.facts()) == Set.of(mind.knows)
    }
  }

  game.ending()
}

// Moves at random hardly ever bring the giants together, so these start from a good week. Each of
// its clippings is followed by a slip at the given odds, and days of slips alone come after it.
fn stray_from(days: [List<Size>], edit rng: Rng, odds: F64) -> List<Move> {
  var moves = List<Move>()
  for day in 0..6 {
    for id in days.get(day) else List.filled_by(4, _ => Size(rng.below(40))) {
      moves.push(:snip(id))
      if not rng.chance(odds) { continue }
      moves += match rng.below(6) {
        0 => [:put_back(id)]
        1 => [:move_to_front(id)]
        2 => [:post, :take_back]
        else => [:snip(rng.below(8 * (day + 1)))]
      }
    }

    moves.push(:post)
  }

  moves
}

test "weeks that stray from a win agree with the model, and end in every way" {
  set_time_limit(2m)
  var book = Phrasebook {}, rng = random.new(1), endings = Set<Ending?>()
  for telling in samples {
    for odds in [0.0, 0.1, 0.3, 0.9] {
      for _ in 0..8 {
        moves = stray_from(winning_week(telling).posted, edit rng, odds)
        endings.add(play_both(edit book, telling, moves))
      }
    }
  }

  // "My dear" and "sweetheart", and then each giant's praise of the other.
  endings.add(play_both(edit book, :tortoise, stray_from([[0, 4], [11, 15]], edit rng, 0.0)))
  expect Ending.all.filter(ending => not endings.has(ending)) == []
}

test "any week agrees with the model" (telling: Telling, seed: u32, guided_days: u8) {
  var book = Phrasebook {}, rng = random.new(seed)
  days = winning_week(telling).posted
  moves = stray_from(days[..Int(guided_days) % days.size], edit rng, 0.5)
  _ = play_both(edit book, telling, moves + [:take_back, :take_back])
}

test "going back and forth through a won week agrees with the model" (telling: Telling, seed: u32) {
  var book = Phrasebook {}, rng = random.new(seed)
  days = winning_week(telling).posted
  var moves = stray_from(days, edit rng, 0.0)
  busy_days = days.filter(ids => not ids.is_empty())
  for _ in 0..20 {
    ids = busy_days[rng.below(busy_days.size)]
    (id, stray) = (ids[rng.below(ids.size)], Size(rng.below(16)))
    moves += match rng.below(8) {
      0..=2 => [:take_back]
      3..=4 => [:post]
      5 => [:move_to_front(id)]
      6 => [:put_back(id), :snip(id)]
      else => [:snip(stray), :take_back, :post, :put_back(stray)]
    }
  }

  _ = play_both(edit book, telling, moves)
}
