import ../rules/game { Game }
import ../rules/playing { send }

test "following the hints wins without a doubt" {
  var game = Game(telling)
  send(edit game, ["all ears", "Dawn suits"], ["foolish", "the ford"])
  send(edit game, ["the ford", "Thursday", "in my sleep"], ["at dawn precisely", "weeds"])
  send(edit game, [], ["over with tomorrow"])
  expect game.ending() == some(:tug_of_war) and game.is_spotless()
}

test "tomorrow, sent a day early, leaves Hippo alone at the rope" {
  var game = Game(telling)
  send(edit game, ["Dawn suits"], ["the ford"])
  send(edit game, ["the ford", "Thursday"], ["at dawn precisely", "over with tomorrow"])
  expect game.ending() == some(:moon)
}

test "being nice to both of them ends in tea" {
  var game = Game(telling)
  send(edit game, ["lovely"], ["mother"])
  send(edit game, ["pluck"], ["charming"])
  send(edit game, ["not so bad", "melon"], ["miss you", "jam"])
  expect game.ending() == some(:tea)
}
