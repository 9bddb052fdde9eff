// What the player has done in one tale. This is all that's saved. The game is played again from it,
// so a saved week can't break a rule, whoever has edited it.
import json { Json }
import ./game { Game }
import ./mailbag { ClippingId }
import ./tale { Tale }
import ./world

// `posted` has the clippings that were sent on each day, and `draft` has today's.
pub data Week { posted: List<List<ClippingId>> = [], draft: List<ClippingId> = [] }
pub Week is Json

pub fn Week.replay(self, tale: Tale) -> Game {
  var game = Game(tale)
  for ids in @posted {
    paste_all(edit game, ids)
    game.post()
  }

  paste_all(edit game, @draft)
  game
}

// Only a damaged save has a clipping that's refused, and the rest of it is still worth keeping.
fn paste_all(edit game: Game, ids: [ClippingId]) {
  if game.ending() is not none { return }
  for id in ids {
    game.paste(id) catch _ { continue }
  }
}

// The moves that led to this game, without any that were refused.
fn Week.of(game: Game) -> Week {
  Week {
    posted: List.filled_by(game.today - world.monday, i => pasted_on(game, world.monday + i)),
    draft: pasted_on(game, game.today),
  }
}

fn pasted_on(game: Game, date: Int) -> List<ClippingId> {
  game.mail.pastes.filter(paste => paste.date == date).map(paste => paste.clipping)
}

pub fn Week.snip(edit self, tale: Tale, id: ClippingId) {
  var game = @replay(tale)
  game.paste(id)
  self = Week.of(game)
}

pub fn Week.put_back(edit self, id: ClippingId) { @draft.retain(other => other != id) }

// Moves one of today's clippings to just before another, or else to the end of its letter.
pub fn Week.reorder(edit self, id: ClippingId, before: ClippingId?) {
  _ = @draft.remove(@draft.find(id) else return)
  @draft.insert(@draft.find_where(other => before == other) else @draft.size, id)
}

pub fn Week.post(edit self, tale: Tale) {
  var game = @replay(tale)
  game.post()
  self = Week.of(game)
}

// Goes back to the day before, with its letters pasted and not yet sent.
pub fn Week.take_back(edit self, tale: Tale) {
  self = Week.of(@replay(tale))
  @draft = @posted.pop() else return
}
