// What the player has done in one tale. This is all that's saved. The game is played again from it,
// so a saved week can't break a rule, whoever has edited it.
import json { Json }
import ./game { Game }
import ./mailbag { ClippingId }
import ./tale { Tale }
import ./world

// A day that was taken back: what had been sent on it, and what was pasted on the day after.
pub data KeptDay { sent: List<ClippingId>, next_draft: List<ClippingId> }
pub KeptDay is Json

// `posted` has the clippings that were sent on each day, and `draft` has today's. `kept` is for
// Redo, and ends with the day that was taken back last.
pub data Week {
  posted: List<List<ClippingId>> = [],
  draft: List<ClippingId> = [],
  kept: List<KeptDay> = [],
}

pub Week is Json

// What's kept counts for nothing in the game.
pub fn Week.replay(self, tale: Tale) -> Game { play(tale, @posted, @draft) }

// The week as the desk shows it, without what's kept, or any move that the rules refuse.
pub fn Week.as_played(self, tale: Tale) -> Week { Week.of(@replay(tale)) }

fn play(tale: Tale, posted: [List<ClippingId>], draft: [ClippingId]) -> Game {
  var game = Game(tale)
  for ids in posted {
    paste_all(edit game, ids)
    game.post()
  }

  paste_all(edit game, draft)
  game
}

// Only a damaged save has a clipping that's refused, and the rest of it is still worth keeping.
fn paste_all(edit game: Game, ids: [ClippingId]) {
  if game.ending() is not none { return }
  for id in ids {
    game.paste(id) catch _ { continue }
  }
}

// The moves that led to this game, without any that were refused.
fn Week.of(game: Game, take kept: List<KeptDay> = []) -> Week {
  Week {
    posted: List.filled_by(game.today - world.monday, i => pasted_on(game, world.monday + i)),
    draft: pasted_on(game, game.today),
    kept,
  }
}

fn pasted_on(game: Game, date: Int) -> List<ClippingId> {
  game.mail.pastes.filter(paste => paste.date == date).map(paste => paste.clipping)
}

pub fn Week.snip(edit self, tale: Tale, id: ClippingId) {
  claim @kept == old @kept

  var game = @replay(tale)
  if game.ending() is not none { return }
  game.paste(id)
  self = Week.of(game, kept: @kept)
}

pub fn Week.put_back(edit self, id: ClippingId) {
  claim @kept == old @kept

  @draft.retain(other => other != id)
}

// Moves one of today's clippings to just before another, or else to the end of its letter.
pub fn Week.reorder(edit self, id: ClippingId, before: ClippingId?) {
  claim @kept == old @kept

  _ = @draft.remove(@draft.find(id) else return)
  @draft.insert(@draft.find_where(other => before == other) else @draft.size, id)
}

// Posting the letters that were taken back is a Redo. Any others drop all that was kept.
pub fn Week.post(edit self, tale: Tale) {
  claim if old @can_redo(tale) { is_redone(old self, self) } else { @kept.is_empty() }

  if @can_redo(tale) {
    day = @kept.pop() else panic("a day is kept")
    @posted.push(day.sent)
    @draft = day.next_draft
    return
  }

  var game = @replay(tale)
  game.post()
  self = Week.of(game)
}

// Goes back to the day before, with its letters pasted and not yet sent.
pub fn Week.take_back(edit self, tale: Tale) {
  // Redo gives back the whole week, less any moves in a damaged save that the rules refused.
  spec game = (old self).replay(tale)
  claim if game.today > world.monday {
    is_untouched(self) and is_redone(self, Week.of(game, kept: old @kept))
  }

  claim if game.today == world.monday { @kept == old @kept }

  self = Week.of(@replay(tale), kept: @kept)
  sent = @posted.pop() else return
  @kept.push(KeptDay { sent, next_draft: @draft })
  @draft = sent
}

// Nothing has been moved since the latest Take back.
spec fn is_untouched(week: Week) -> Bool {
  week.kept.last() is some(day) and week.draft == day.sent
}

// `later` is the one week that Redo makes of `earlier`.
spec fn is_redone(earlier: Week, later: Week) -> Bool {
  day = earlier.kept.last() else return false
  later.posted == earlier.posted + [day.sent]
    and later.draft == day.next_draft
    and later.kept == earlier.kept[..earlier.kept.size - 1]
}

// The letters are compared one by one, since it doesn't matter which giant's was pasted first.
pub fn Week.can_redo(self, tale: Tale) -> Bool {
  claim if is_untouched(self) { result }
  claim if result { not @kept.is_empty() }

  day = @kept.last() else return false
  (now, then) = (play(tale, @posted, @draft), play(tale, @posted, day.sent))
  now.letters_on(now.today) == then.letters_on(then.today)
}
