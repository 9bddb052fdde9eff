// Weaves the telling that a number stands for.
//
// People's saves and links rely on each number's telling, and nearly any edit in this folder would
// change them all, even one that only reorders two throws of the dice.
import ../../rules/game { Game }
import ../../rules/mailbag { ClippingId }
import ../../rules/tale { Tale }
import ../../rules/world { Giant }
import ./dice { Dice }
import ./hints
import ./loom
import ./numbers { Level, Number, level_of, title_of }
import ./plot { Aim, Plot }

table opening(level: Level) -> Str {
  :gentle   => "A short week, loosely woven, with just one knot in it."
  :tricky   => "Both giants are being difficult, and neither will name a day."
  :fiendish => "Thick skins, sharp eyes, and insults that depend on the calendar."
}

// The loom only proposes a winning week. Plots are drawn until the game itself agrees with one.
pub fn tell(number: Number) -> Tale {
  claim is_won_by_solution(result)

  level = level_of(number)
  var dice = Dice(u32(number))
  aim = Aim.draw(level, edit dice)
  loop {
    plot = Plot.draw(aim, edit dice)
    cloth = loom.weave(plot, number, edit dice) catch _ { continue }
    tale = Tale {
      title: title_of(number),
      teller: "Weaverbird",
      opening: opening(level),
      hints: hints.for_plot(plot),
      solution: cloth.solution,
      almanac: plot.almanac,
      patience: level.patience,
      elephant: cloth.elephant,
      hippo: cloth.hippo,
    }

    if is_won_by_solution(tale) { return tale }
  }
}

fn is_won_by_solution(tale: Tale) -> Bool {
  game = play_solution(tale) else return false
  game.ending() == some(:tug_of_war) and game.is_spotless()
}

// This is none if a clipping can't be pasted, or the story ends too soon.
pub fn play_solution(tale: Tale) -> Game? {
  var game = Game(tale)
  for post in tale.solution {
    if game.ending() is not none { return none }
    for giant in Giant.all {
      for words in post.to(giant) {
        game.paste(try find_unused(game, giant.other(), words)) catch _ { return none }
      }
    }

    game.post()
  }

  game
}

fn find_unused(game: Game, author: Giant, words: Str) -> ClippingId? {
  for id, clipping in game.mail.clippings {
    is_match = clipping.author == author and clipping.sentence.text == words
    if is_match and game.mail.paste_of(id) is none { return id }
  }

  none
}
