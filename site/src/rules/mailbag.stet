// Every sentence that the giants have written, and where each has been pasted.
//
// Hare's letters have no text of their own. Each is only the numbers of some clippings, so there's
// nowhere to put a word that a giant didn't write.
import ./sentence { Heading, Sentence }
import ./world { Day, Giant }

pub const clippings_per_letter = 3

// A clipping's position among all that have been written.
pub type ClippingId = Size

pub data Clipping { author: Giant, written: Day, sentence: Sentence }

pub fn Clipping.heading(self) -> Heading {
  Heading { from: @author.animal, to: :hare, date: @written }
}

pub data Paste { clipping: ClippingId, to: Giant, date: Day }

pub fn Paste.heading(self) -> Heading { Heading { from: :hare, to: @to.animal, date: @date } }

pub type Refusal = not_arrived | already_used | letter_full

pub type Mailbag {
  pub readonly clippings: List<Clipping> = [],
  pub readonly pastes: List<Paste> = [],
}
  // Whatever is sent to one giant was written by the other, on an earlier day.
  claim every paste in @pastes {
    paste.clipping < @clippings.size
      and @clippings[paste.clipping].author != paste.to
      and @clippings[paste.clipping].written < paste.date
  }
  // No clipping is used twice.
  claim every later in 0..@pastes.size {
    every earlier in 0..later { @pastes[earlier].clipping != @pastes[later].clipping }
  }
  // No letter holds more than three.
  claim every giant: Giant {
    every date: Day { letter_size(@pastes, giant, date) <= 3 }
  }

spec fn letter_size(pastes: [Paste], giant: Giant, date: Day) -> Int {
  pastes.count(paste => paste.to == giant and paste.date == date)
}

// The clipping has arrived by that day, is unused, and fits in that day's letter to the other
// giant.
pub spec fn Mailbag.can_paste(self, id: ClippingId, date: Day) -> Bool {
  clipping = @clippings.get(id) else return false
  clipping.written < date
    and (every paste in @pastes { paste.clipping != id })
    and letter_size(@pastes, clipping.author.other(), date) < 3
}

pub fn Mailbag.new() -> Mailbag { Mailbag {} }

pub fn Mailbag.receive(edit self, author: Giant, written: Day, sentences: [Sentence]) {
  claim @clippings
    == old @clippings + sentences.map(sentence => Clipping { author, written, sentence })
  claim @pastes == old @pastes

  @clippings.append(sentences.map(sentence => Clipping { author, written, sentence }))
}

pub fn Mailbag.letter_from(self, author: Giant, written: Day) -> List<ClippingId> {
  var ids = List<ClippingId>()
  for id, clipping in @clippings {
    if clipping.author == author and clipping.written == written { ids.push(id) }
  }

  ids
}

pub fn Mailbag.letter_to(self, giant: Giant, date: Day) -> List<Paste> {
  @pastes.filter(paste => paste.to == giant and paste.date == date)
}

pub fn Mailbag.paste_of(self, id: ClippingId) -> Paste? {
  @pastes.first_where(paste => paste.clipping == id)
}

// Adds a clipping to the end of that day's letter to the giant who didn't write it.
pub fn Mailbag.paste(edit self, id: ClippingId, date: Day) {
  claim succeeds == (old self).can_paste(id, date)
  claim if fails {
    @pastes == old @pastes
  } else {
    @pastes == old @pastes + [Paste { clipping: id, to: @clippings[id].author.other(), date }]
  }

  claim @clippings == old @clippings

  clipping = @clippings.get(id) else fail Refusal.not_arrived
  to = clipping.author.other()
  if clipping.written >= date { fail Refusal.not_arrived }
  if @paste_of(id) is not none { fail Refusal.already_used }
  if @letter_to(to, date).size >= clippings_per_letter { fail Refusal.letter_full }
  @pastes.push(Paste { clipping: id, to, date })
}
