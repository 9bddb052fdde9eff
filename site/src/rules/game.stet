// A week of letters. The giants write at night, and Hare pastes and posts on the next day.
import ./ending { Ending }
import ./history
import ./mailbag { ClippingId, Mailbag, Paste }
import ./reader { Reaction, Reader }
import ./replies
import ./sentence { Heading, Sentence }
import ./tale { Tale }
import ./world { Day, Giant }

// A sentence as a giant read it.
pub data Delivery { paste: Paste, sentence: Sentence, reaction: Reaction }

pub type Game {
  pub readonly tale: Tale,
  pub readonly today: Day,
  pub readonly mail: Mailbag,
  pub readonly deliveries: List<Delivery>,
  pub readonly elephant: Reader,
  pub readonly hippo: Reader,
}
  claim @elephant.giant == :elephant and @hippo.giant == :hippo
  // The giants read just what was pasted, in order, and each sentence is exactly its clipping.
  claim @deliveries.size <= @mail.pastes.size
  claim every i, delivery in @deliveries {
    delivery.paste == @mail.pastes[i]
      and delivery.sentence == @mail.clippings[delivery.paste.clipping].sentence
  }
  // A giant's suspicion is the number of sentences that it has doubted.
  claim @elephant.suspicion() == @deliveries.count(delivery => is_doubted_by(:elephant, delivery))
  claim @hippo.suspicion() == @deliveries.count(delivery => is_doubted_by(:hippo, delivery))
  // What it knows, and which sentences it doubted, follow from its own letters.
  claim history.knows_its_letters(@elephant, @tale, @deliveries)
  claim history.knows_its_letters(@hippo, @tale, @deliveries)
  claim history.doubts_fairly(@elephant, @tale, @deliveries)
  claim history.doubts_fairly(@hippo, @tale, @deliveries)

spec fn is_doubted_by(giant: Giant, delivery: Delivery) -> Bool {
  delivery.paste.to == giant and delivery.reaction.doubt is not none
}

pub fn Game.new(take tale: Tale) -> Game {
  var mail = Mailbag()
  for giant in Giant.all {
    mail.receive(giant, world.sunday, tale.news(giant, world.sunday))
  }

  elephant = Reader(:elephant, tale.elephant.character, tale.almanac)
  hippo = Reader(:hippo, tale.hippo.character, tale.almanac)
  Game { tale, today: world.monday, mail, deliveries: [], elephant, hippo }
}

pub fn Game.reader(self, giant: Giant) -> read Reader {
  if giant == :elephant { @elephant } else { @hippo }
}

pub fn Game.ending(self) -> Ending? { ending.judge(@elephant, @hippo, @today, @tale.patience) }

pub fn Game.is_spotless(self) -> Bool { @elephant.suspicion() + @hippo.suspicion() == 0 }

pub fn Game.delivered(self, giant: Giant, date: Day) -> List<Delivery> {
  @deliveries.filter(delivery => delivery.paste.to == giant and delivery.paste.date == date)
}

pub fn Game.paste(edit self, id: ClippingId) {
  claim if succeeds {
    @mail.pastes.last() is some(last) and last.clipping == id and last.date == @today
  }

  claim @elephant == old @elephant and @hippo == old @hippo

  @mail.paste(id, @today)
}

// Sends both of today's letters, and waits for morning. Once the story is over, it does nothing.
pub fn Game.post(edit self) {
  // Nothing that's pasted is lost, and a letter that has arrived never changes.
  claim if old @ending() is none {
    @deliveries.size == @mail.pastes.size and @today == old @today + 1
  }

  claim @mail.pastes == old @mail.pastes
  claim every id, clipping in old @mail.clippings { @mail.clippings.get(id) == clipping }

  if @ending() is not none { return }
  while @deliveries.size < @mail.pastes.size { @deliver_next() }

  night = @today
  @today += 1
  if @ending() is not none { return }
  @write_back(:elephant, night)
  @write_back(:hippo, night)
  @elephant.wake(@today)
  @hippo.wake(@today)
}

fn Game.deliver_next(edit self) {
  require @deliveries.size < @mail.pastes.size

  paste = @mail.pastes[@deliveries.size]
  sentence = @mail.clippings[paste.clipping].sentence
  reaction = match paste.to {
    :elephant => @elephant.read(sentence, paste.date)
    :hippo => @hippo.read(sentence, paste.date)
  }

  @deliveries.push(Delivery { paste, sentence, reaction })
  prove every i in 0..@deliveries.size { @deliveries[..i] == (old @deliveries)[..i] }
}

fn Game.write_back(edit self, giant: Giant, night: Day) {
  reactions = @delivered(giant, night).map(delivery => delivery.reaction)
  answers = replies.to_letter(giant, reactions, @reader(giant).plan, night)
  @mail.receive(giant, night, answers + @tale.news(giant, night))
}
