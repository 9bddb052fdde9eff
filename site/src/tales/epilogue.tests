import ../rules/playing { play_out }
import ../rules/world { Term }
import ./tellings { Telling }

// All that the player saw the giant agree to, in order.
fn agreements(game: Game, giant: Giant) -> List<Term> {
  game.deliveries
    .filter(delivery => delivery.paste.to == giant)
    .flat_map(delivery => delivery.reaction.verdicts)
    .filter_map(verdict => if verdict.answer == :agreed { some(verdict.term) } else { none })
}

test "when the giants don't meet, what's said of each fits what it was seen to agree to" (
  telling: Telling,
  seed: u32,
) {
  game = play_out(telling.tale(), seed)
  ending = game.ending() else panic("it was played out")
  if ending is not (:moon | :forgotten) { return }
  for giant in Giant.all {
    said = reason(game, ending)
        .split_text(". ")
        .list()
        .first_where(it => it.starts_with(giant.title))
      else ""
    agreed = agreements(game, giant)
    last_day = agreed.last_where(term => term is :day(_))
    expect said.contains("no day") == (last_day is none)
    expect said.contains("no hour") == not agreed.any(term => term is :hour(_))
    expect said.contains("no rope") == not agreed.any(term => term is :rope(_))
    if last_day is some(:day(day)) and day < game.today {
      expect said.contains("forgotten about {day_name(day)}")
    } else {
      expect not said.contains("forgotten")
    }
  }
}
