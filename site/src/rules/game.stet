// A week of letters. The giants write at night, and Hare pastes and posts on the next day.
import ./ending { Ending }
import ./history
import ./mailbag { ClippingId, Mailbag, Paste }
import ./reader { Reaction, Reader }
import ./replies
import ./sentence { Heading, Sentence }
import ./tale { Tale }
import ./world { Day, Giant }

// A sentence as a giant read it.
pub data Delivery { paste: Paste, sentence: Sentence, reaction: Reaction }

pub type Game {
  pub readonly tale: Tale,
  pub readonly today: Day,
  pub readonly mail: Mailbag,
  pub readonly deliveries: List<Delivery>,
  pub readonly elephant: Reader,
  pub readonly hippo: Reader,
}
  claim @elephant.giant == :elephant and @hippo.giant == :hippo
  // The giants read just what was pasted, in order, and each sentence is exactly its clipping.
  claim @deliveries.size <= @mail.pastes.size
  claim every i, delivery in @deliveries {
    delivery.paste == @mail.pastes[i]
      and delivery.sentence == @mail.clippings[delivery.paste.clipping].sentence
  }
  // What's pasted and not yet read is in today's letters, and all that's been written has arrived.
  claim every i in @deliveries.size..@mail.pastes.size { @mail.pastes[i].date == @today }
  claim every clipping in @mail.clippings { clipping.written < @today }
  // A giant's suspicion is the number of sentences that it has doubted.
  claim @elephant.suspicion() == @deliveries.count(delivery => is_doubted_by(:elephant, delivery))
  claim @hippo.suspicion() == @deliveries.count(delivery => is_doubted_by(:hippo, delivery))
  // What it knows, and which sentences it doubted, follow from its own letters.
  claim history.knows_its_letters(@elephant, @tale, @deliveries)
  claim history.knows_its_letters(@hippo, @tale, @deliveries)
  claim history.doubts_fairly(@elephant, @tale, @deliveries)
  claim history.doubts_fairly(@hippo, @tale, @deliveries)
  // So do its plan and its temper.
  claim history.plans_by_its_letters(@elephant, @deliveries)
  claim history.plans_by_its_letters(@hippo, @deliveries)
  claim @elephant.temper == history.temper_after(:elephant, @tale, @deliveries)
  claim @hippo.temper == history.temper_after(:hippo, @tale, @deliveries)
  claim @elephant.last_day == @tale.almanac.last_day and @hippo.last_day == @tale.almanac.last_day

spec fn is_doubted_by(giant: Giant, delivery: Delivery) -> Bool {
  delivery.paste.to == giant and delivery.reaction.doubt is not none
}

pub fn Game.new(take tale: Tale) -> Game {
  claim result.tale == old tale and result.today == world.monday and result.mail.pastes.is_empty()

  var mail = Mailbag()
  for giant in Giant.all {
    mail.receive(giant, world.sunday, tale.news(giant, world.sunday))
  }

  elephant = Reader(:elephant, tale.elephant.character, tale.almanac)
  hippo = Reader(:hippo, tale.hippo.character, tale.almanac)
  Game { tale, today: world.monday, mail, deliveries: [], elephant, hippo }
}

pub fn Game.reader(self, giant: Giant) -> read Reader {
  claim result.giant == giant

  if giant == :elephant { @elephant } else { @hippo }
}

// This is the ending that the page shows. Each ending is claimed of both giants.
pub fn Game.ending(self) -> Ending? {
  spec is_secret = every giant: Giant {
    @deliveries.count(delivery => is_doubted_by(giant, delivery)) < @tale.patience
  }

  spec someone_sets_out = any giant: Giant { sets_out(@reader(giant), @today) }
  spec they_meet = someone_sets_out and @elephant.plan == @hippo.plan
  spec are_cross = every giant: Giant { @reader(giant).temper == 3 }
  spec are_fond = every giant: Giant { @reader(giant).temper == -3 }
  claim (result == some(:unmasked)) == not is_secret
  claim (result == some(:tug_of_war)) == (is_secret and they_meet and are_cross)
  claim (result == some(:friends)) == (is_secret and they_meet and not are_cross)
  claim (result == some(:tea)) == (is_secret and not they_meet and are_fond)
  claim (result == some(:moon))
    == (is_secret and someone_sets_out and not they_meet and not are_fond)
  claim (result is none)
    == (is_secret and not someone_sets_out and not are_fond and @today < @tale.almanac.last_day)

  ending.judge(@elephant, @hippo, @today, @tale.patience)
}

spec fn sets_out(reader: Reader, day: Day) -> Bool {
  reader.plan.day == day and reader.plan.hour is not none and reader.plan.rope is not none
}

pub fn Game.is_spotless(self) -> Bool {
  claim result == every delivery in @deliveries { delivery.reaction.doubt is none }

  @elephant.suspicion() + @hippo.suspicion() == 0
}

pub fn Game.delivered(self, giant: Giant, date: Day) -> List<Delivery> {
  @deliveries.filter(delivery => delivery.paste.to == giant and delivery.paste.date == date)
}

// Hare's letter to each giant. Unlike a list of pastes, this doesn't say which was pasted first.
pub type Letters = List<List<Paste>>

pub fn Game.letters_on(self, date: Day) -> Letters {
  Giant.all.map(giant => @mail.letter_to(giant, date))
}

// The letters of each day that has been posted.
pub fn Game.letters_sent(self) -> List<Letters> {
  List.filled_by(@today - world.monday, i => @letters_on(world.monday + i))
}

pub fn Game.paste(edit self, id: ClippingId) {
  claim succeeds == (old @mail).can_paste(id, @today)
  claim identical(self, Game { ..old self, mail: @mail }) and @mail.clippings == old @mail.clippings
  claim @mail.pastes[..@mail.pastes.size - (if succeeds { 1 } else { 0 })] == old @mail.pastes
  claim if succeeds {
    @mail.pastes.last() is some(last) and last.clipping == id and last.date == @today
  }

  @mail.paste(id, @today)
}

// Sends both of today's letters, and waits for morning. Once the story is over, it does nothing.
pub fn Game.post(edit self) {
  // Nothing that's pasted is lost, and a letter that has arrived never changes.
  claim if old @ending() is none {
    @deliveries.size == @mail.pastes.size and @today == old @today + 1
  }

  claim if old @ending() is not none { identical(self, old self) }
  claim @mail.pastes == old @mail.pastes and @tale == old @tale

  // The giants' new letters are dated the night on which they read Hare's.
  claim every id in old @mail.clippings.size..@mail.clippings.size {
    @mail.clippings[id].written == old @today
  }

  claim every id, clipping in old @mail.clippings { @mail.clippings.get(id) == clipping }

  if @ending() is not none { return }
  while @deliveries.size < @mail.pastes.size { @deliver_next() }

  night = @today
  @today += 1
  if @ending() is not none { return }
  @write_back(:elephant, night)
  @write_back(:hippo, night)
  @elephant.wake(@today)
  @hippo.wake(@today)
}

fn Game.deliver_next(edit self) {
  require @deliveries.size < @mail.pastes.size

  paste = @mail.pastes[@deliveries.size]
  sentence = @mail.clippings[paste.clipping].sentence
  reaction = match paste.to {
    :elephant => @elephant.read(sentence, paste.date)
    :hippo => @hippo.read(sentence, paste.date)
  }

  @deliveries.push(Delivery { paste, sentence, reaction })
  prove every i in 0..@deliveries.size { @deliveries[..i] == (old @deliveries)[..i] }
}

fn Game.write_back(edit self, giant: Giant, night: Day) {
  proved require night < @today

  reactions = @delivered(giant, night).map(delivery => delivery.reaction)
  answers = replies.to_letter(giant, reactions, @reader(giant).plan, night)
  @mail.receive(giant, night, answers + @tale.news(giant, night))
}
