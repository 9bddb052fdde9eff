import ./knowledge { Almanac }
import ./playing { send }
import ./reader { Character }
import ./sentence { Statement }
import ./tale { Role }
import ./world { thursday, tuesday, wednesday }

fn line(text: Str, says: List<Statement>) -> Sentence { Sentence { text, says } }

// Both giants write these on Sunday, so each has a clipping for the other.
const lines: List<Sentence> = [
  line("The ford, at dawn.", [:proposes(:rope(:at(:ford))), :proposes(:hour(:dawn))]),
  line("Tomorrow.", [:proposes(:day(:in_days(1)))]),
  line("Fool.", [:mocks(:you)]),
  line("Dear, dear friend.", [
    :praises(:you), :praises(:you), :praises(:you), :praises(:you), :praises(:you),
  ]),
  line("I am huge.", [:affirms(:has(:i, :bulk))]),
  line("I swim.", [:affirms(:has(:i, :swimming))]),
  line("Dusk.", [:proposes(:hour(:dusk))]),
  line("Here.", [:proposes(:rope(:home_of(:i)))]),
]

fn new_game() -> Game {
  role = Role { character: Character { temper: 2, refuses: [] }, news: [lines] }
  almanac = Almanac { last_day: thursday, rainy_days: [], market_days: [] }
  Game(Tale {
    title: "",
    teller: "",
    opening: "",
    hints: [],
    almanac,
    patience: 2,
    elephant: role,
    hippo: role,
  })
}

fn after_one_day(to_elephant: [Str], to_hippo: [Str]) -> Ending? {
  var game = new_game()
  send(edit game, to_elephant, to_hippo)
  game.ending()
}

expect after_one_day(["ford", "Tomorrow", "Fool"], ["ford", "Tomorrow", "Fool"])
  == some(:tug_of_war)

expect after_one_day(["ford", "Tomorrow", "Fool"], ["ford", "Tomorrow"]) == some(:friends)
expect after_one_day(["Dear"], ["Dear"]) == some(:tea)
expect after_one_day(["Dear"], []) is none
expect after_one_day(["ford", "Tomorrow"], []) == some(:moon)
expect after_one_day(["ford", "Tomorrow", "Dusk"], ["ford", "Tomorrow"]) == some(:moon)
expect after_one_day(["ford", "Tomorrow", "Here"], ["ford", "Tomorrow"]) == some(:moon)
expect after_one_day(["huge"], ["huge"]) is none
expect after_one_day(["huge", "swim"], []) == some(:unmasked)

test "a week of silence ends with nobody coming, and then time stops" {
  var game = new_game()
  for _ in 0..2 { game.post() }
  expect game.ending() is none
  for _ in 0..3 { game.post() }
  expect game.ending() == some(:forgotten) and game.today == thursday and game.is_spotless()
}

test "an answer that's passed on is a day out" {
  var game = new_game()
  send(edit game, ["Tomorrow"], [])
  expect game.today == tuesday and game.elephant.plan.day is none
  send(edit game, ["ford"], ["I shall see you tomorrow", "ford"])
  expect game.hippo.plan.day == wednesday and game.ending() == some(:moon)
}
