import ../../rules/game { Game }
import ../../rules/playing { send }
import ../../rules/tale { Tale }
import ../../rules/world { Hour, Place, monday }
import ./weaver { tell }

// Sends just what the last hint lists, and checks that it's read word for word, in that order.
fn follow_last_hint(tale: Tale) -> Game {
  var game = Game(tale)
  for i, post in tale.solution {
    expect game.ending() is none
    send(edit game, post.to_elephant.map(words => words[..]), post.to_hippo.map(words => words[..]))
    expect game.delivered(:elephant, monday + i).map(it => it.sentence.text) == post.to_elephant
    expect game.delivered(:hippo, monday + i).map(it => it.sentence.text) == post.to_hippo
  }

  game
}

test "every telling is won, spotless, by its last hint, at the meeting that its first names" {
  tale = tell(each(1..=999))
  game = follow_last_hint(tale)
  expect game.ending() == some(:tug_of_war) and game.is_spotless()
  outing = game.hippo.plan.outing(game.today) else panic("they met")
  expect tale.hints.size == 2
  expect tale.hints[0]
    == "Aim for {day_name(game.today)} at {outing.hour.name}, at {outing.rope.title}."
}

test "the second hint accounts for each answer that the last one sends on" {
  tale = tell(each(1..=999))
  game = follow_last_hint(tale)
  answers = game.mail.pastes.filter(paste => {
    clipping = game.mail.clippings[paste.clipping]
    not tale.news(clipping.author, clipping.written).has(clipping.sentence)
  })

  hint = tale.hints[1]
  expect answers.size > 0 and hint.split_text(" answer ").size == answers.size + 1
  for paste in answers {
    clipping = game.mail.clippings[paste.clipping]
    (author, reader) = (clipping.author.title, paste.to.title)
    meant = clipping.sentence.proposals(clipping.heading())[0]
    taken = clipping.sentence.proposals(paste.heading())[0]
    if meant == taken {
      expect hint.contains("Get {author} to agree to {of_term(meant)},")
    } else if taken is :day(day) {
      expect hint.contains("answer for {reader} until it points at {day_name(day)}.")
    } else {
      words = if clipping.sentence.text.contains("here") { "here" } else { "your place" }
      expect hint.contains("Offer {author} {of_term(meant)} before")
      expect hint.contains("“{words}”, which {reader} will take for {of_term(taken)}.")
    }
  }
}

fn hints_of_level(first: Int) -> List<List<Text>> {
  List.filled_by(333, i => tell(first + 3 * i).hints)
}

test "in each level, every hour and every rope is aimed for in at least a tenth of the tellings" {
  level = hints_of_level(each(1, 2, 3))
  for name in Hour.all.map(hour => hour.name) + Place.all.map(place => place.title) {
    expect level.count(hints => hints[0].contains(name)) * 10 >= 333
  }
}

test "no level is one recipe: it has over a dozen tricks, and none is in a fifth of its tellings" {
  tricks = hints_of_level(each(1, 2, 3)).map(hints => hints[1])
  expect Set.of(tricks).size > 12
  expect tricks.all(trick => tricks.count(other => other == trick) * 5 < 333)
}
