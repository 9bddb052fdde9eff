// Helpers for tests that play the game.
import ./game { Game }
import ./mailbag { ClippingId }
import ./tale { Tale }
import ./world { Giant }

// Pastes the unused clippings that have these words, and posts both letters.
pub fn send(edit game: Game, to_elephant: [Str], to_hippo: [Str]) {
  for words in to_elephant { game.paste(find(game, :hippo, words)) }
  for words in to_hippo { game.paste(find(game, :elephant, words)) }
  game.post()
}

fn find(game: Game, author: Giant, words: Str) -> ClippingId {
  for id, clipping in game.mail.clippings {
    is_match = clipping.author == author and clipping.sentence.text.contains(words)
    if is_match and game.mail.paste_of(id) is none { return id }
  }

  panic("{author.title} has written no unused sentence with “{words}”")
}

// Plays to an ending, and sends about one unused clipping in five each day. The same seed always
// makes the same choices, by the clippings' numbers.
pub fn play_out(take tale: Tale, seed: u32) -> Game {
  var game = Game(tale), state = seed
  while game.ending() is none {
    for id in reverse 0..game.mail.clippings.size {
      state = state *% 1664525 +% 1013904223
      if (state >> 16) % 5 == 0 {
        game.paste(id) catch _ { continue }
      }
    }

    game.post()
  }

  game
}
