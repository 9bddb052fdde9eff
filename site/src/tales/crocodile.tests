import ../rules/game { Game }
import ../rules/playing { send }

test "following the hints wins without a doubt" {
  var game = Game(telling)
  send(edit game, ["dropped melon"], ["come to your place", "dreary"])
  send(edit game, ["waiting right here", "Dusk would do", "had a wash"], ["come here", "drain"])
  send(edit game, ["windbag", "sat on"], ["at dusk precisely", "day after tomorrow", "tsetse"])
  send(edit game, ["do it tomorrow"], [])
  expect game.ending() == some(:tug_of_war) and game.is_spotless()
  expect game.hippo.plan.rope == some(:anthill) and game.today == friday
}

test "passing on an answer about your place sends each giant to a different rope" {
  var game = Game(telling)
  send(edit game, [], ["come here"])
  send(edit game, ["round to your place"], [])
  expect game.hippo.plan.rope == some(:anthill) and game.elephant.plan.rope == some(:baobab)
}

test "naming the anthill outright works, at the price of a doubt" {
  var game = Game(telling)
  send(edit game, ["dropped melon"], ["come here", "dreary"])
  send(edit game, ["Dusk would do", "had a wash", "windbag"], ["drain"])
  send(edit game, ["tiny pest"], ["at dusk precisely", "day after tomorrow", "tsetse"])
  send(edit game, ["do it tomorrow"], [])
  expect game.ending() == some(:tug_of_war) and game.elephant.suspicion() == 1
}
