import ../rules/game { Game }
import ../rules/playing { send }

fn until_friday() -> Game {
  var game = Game(telling)
  send(edit game, ["the ford"], ["at dawn"])
  send(edit game, ["dawn it is", "tent"], ["Why not tomorrow"])
  send(edit game, ["poured"], ["in three days", "drip", "barrel"])
  send(edit game, ["muscle"], ["the ford", "manners", "someone who matters"])
  game
}

test "following the hints wins without a doubt" {
  var game = until_friday()
  send(edit game, ["see you tomorrow", "nobody would buy", "Tortoise"], ["as dry"])
  expect game.ending() == some(:tug_of_war) and game.is_spotless()
}

test "one insult too few makes them friends" {
  var game = until_friday()
  send(edit game, ["see you tomorrow", "nobody would buy", "Tortoise"], [])
  expect game.ending() == some(:friends)
}

test "Hare can't both propose tomorrow and be busy then" {
  var game = until_friday()
  send(edit game, ["see you tomorrow", "can’t come tomorrow", "Tortoise"], ["as dry"])
  expect game.ending() == some(:tug_of_war) and game.elephant.suspicion() == 1
}

test "two doubts are enough to be found out" {
  var game = Game(telling)
  send(edit game, [], ["drip"])
  send(edit game, [], ["sing a note"])
  expect game.ending() == some(:unmasked)
}
