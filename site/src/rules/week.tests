import ../tales/tellings { Telling }
import ./playing { Move, send, week_after }
import ./world { monday, tuesday }

const first_tale = Telling.grandmother.tale()

test "taking a day back brings its letters back, and keeps the next day's" {
  var week = Week {}
  for id in [1, 0, 6] { week.snip(first_tale, id) }
  week.post(first_tale)
  week.snip(first_tale, 2)
  expect week.replay(first_tale).hippo.suspicion() == 1
  week.take_back(first_tale)
  taken_back = Week { draft: [1, 0, 6], kept: [KeptDay { sent: [1, 0, 6], next_draft: [2] }] }
  expect week == taken_back and week.replay(first_tale).is_spotless()
  week.take_back(first_tale)
  expect week == taken_back and week.replay(first_tale).today == monday
}

test "a damaged week loses only what the rules refuse" {
  game = Week { posted: [[0, 0, 999, 9, 4]], draft: [4, 2] }.replay(first_tale)
  expect Week.of(game) == Week { posted: [[0, 4]], draft: [2] } and game.today == tuesday
}

test "taking back leaves the ending, though the save has days after it" {
  var week = Week { posted: [[], [], [0], [1], [2]] }
  expect week.replay(first_tale).ending() == some(:forgotten)
  week.take_back(first_tale)
  expect week
    == Week { posted: [[], []], draft: [0], kept: [KeptDay { sent: [0], next_draft: [] }] }
}

test "Redo minds the order within a letter, and not which letter was pasted first" {
  before = Week { posted: [[4, 6, 0, 2]], draft: [1] }
  var week = copy before
  week.take_back(first_tale)
  week.draft = [6, 4, 0, 2]
  expect not week.can_redo(first_tale)
  week.draft = [0, 4, 2, 6]
  expect week.can_redo(first_tale)
  week.post(first_tale)
  expect week == before
}

test "a stray cut is kept with its day, and withdraws the next Redo until it's peeled off" {
  var week = Week { posted: [[0], [2]], draft: [4] }
  week.take_back(first_tale)
  week.snip(first_tale, 4)
  week.take_back(first_tale)
  week.post(first_tale)
  expect week.draft == [2, 4] and not week.can_redo(first_tale)
  week.put_back(4)
  week.post(first_tale)
  expect week == Week { posted: [[0], [2]], draft: [4] }
}

test "a cut that comes after the ending, from a tab that hasn't heard of it, isn't saved" {
  var week = Week { posted: [[], [], []] }
  week.snip(first_tale, 0)
  expect week == Week { posted: [[], [], []] }
}

test "a clipping moves before another, or to the end" {
  var week = Week { draft: [0, 4, 1, 2] }
  week.reorder(2, 1)
  expect week.draft == [0, 4, 2, 1]
  week.reorder(0, none)
  week.reorder(7, 4)
  expect week.draft == [4, 2, 1, 0]
}

test "any moves replay to the same week, and leave the giants' letters truthful" (
  telling: Telling,
  moves: [Move; 40],
) {
  tale = telling.tale()
  week = week_after(tale, moves)
  game = week.replay(tale)
  expect Week.of(game, kept: week.kept) == week
  expect Week.of(game).replay(tale).deliveries == game.deliveries
  for clipping in game.mail.clippings {
    knows = game.reader(clipping.author).knows
    expect not clipping.sentence.facts(clipping.heading()).any(fact => knows.conflicts_with(fact))
  }
}

test "Elephant stands by what he wrote about Hare's singing" {
  var game = Game(Telling.tortoise.tale())
  game.post()
  send(edit game, [], ["You cannot sing a note."])
  send(edit game, ["Hang on, I can sing."], [])
  expect game.elephant.knows.answer(:has(:hare, :singing)) == some(false)
  expect game.elephant.suspicion() == 1
}

test "Elephant stands by a day that he has agreed to, whatever Hare says about it" {
  var game = Game(Telling.tortoise.tale())
  send(edit game, [], ["in three days"])
  send(edit game, ["see you in three days"], [])
  expect game.elephant.plan.day == world.friday
  game.post()
  send(edit game, [], ["I cannot come tomorrow", "Why not tomorrow"])
  send(edit game, ["Hang on, you cannot come on Friday."], [])
  expect game.elephant.knows.answer(:can_come(:elephant, :day(world.friday))) == some(true)
  expect game.elephant.suspicion() == 1
}
