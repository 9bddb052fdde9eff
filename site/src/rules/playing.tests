// Helpers for tests that play the game.
import ./game { Game }
import ./mailbag { ClippingId }
import ./tale { Tale }
import ./week { Week }
import ./world { Giant, monday }

// Pastes the unused clippings that have these words, and posts both letters.
pub fn send(edit game: Game, to_elephant: [Str], to_hippo: [Str]) {
  for words in to_elephant { game.paste(find(game, :hippo, words)) }
  for words in to_hippo { game.paste(find(game, :elephant, words)) }
  game.post()
}

fn find(game: Game, author: Giant, words: Str) -> ClippingId {
  for id, clipping in game.mail.clippings {
    is_match = clipping.author == author and clipping.sentence.text.contains(words)
    if is_match and game.mail.paste_of(id) is none { return id }
  }

  panic("{author.title} has written no unused sentence with “{words}”")
}

// Plays to an ending, and sends about one unused clipping in five each day. The same seed always
// makes the same choices, by the clippings' numbers.
pub fn play_out(take tale: Tale, seed: u32) -> Game {
  var game = Game(tale), state = seed
  while game.ending() is none {
    for id in reverse 0..game.mail.clippings.size {
      state = state *% 1664525 +% 1013904223
      if (state >> 16) % 5 == 0 {
        game.paste(id) catch _ { continue }
      }
    }

    game.post()
  }

  game
}

// The clippings that were sent on each day. Tests check Week's own way of listing them against
// this.
pub fn posted_days(game: Game) -> List<List<ClippingId>> {
  List.filled_by(game.today - monday, i => {
    game.mail.pastes.filter(paste => paste.date == monday + i).map(paste => paste.clipping)
  })
}

// A move for a test to generate. Its number picks one of the clippings that there are by then.
pub type Move = snip(u8) | put_back(u8) | move_to_end(u8) | post | take_back

pub fn week_after(tale: Tale, moves: [Move]) -> Week {
  var week = Week {}
  for move in moves {
    count = week.replay(tale).mail.clippings.size
    match move {
      :snip(pick) => week.snip(tale, Int(pick) % count) catch _ { continue }
      :put_back(pick) => week.put_back(Int(pick) % count)
      :move_to_end(pick) => week.reorder(Int(pick) % count, none)
      :post => week.post(tale)
      :take_back => week.take_back(tale)
    }
  }

  week
}
