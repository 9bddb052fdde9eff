import ./world { monday, sunday, tuesday }

// Clippings 0 to 3 are Elephant's, and 4 is Hippo's.
fn sunday_post() -> Mailbag {
  var mail = Mailbag()
  mail.receive(:elephant, sunday, ["A.", "B.", "C.", "D."].map(text => Sentence { text, says: [] }))
  mail.receive(:hippo, sunday, [Sentence { text: "E.", says: [] }])
  mail
}

test "a clipping goes to the giant who didn't write it, in the order of pasting" {
  var mail = sunday_post()
  for id in [2, 4, 0] { mail.paste(id, monday) }
  expect mail.letter_to(:hippo, monday).map(paste => paste.clipping) == [2, 0]
  expect mail.letter_to(:elephant, monday).map(paste => paste.clipping) == [4]
  expect mail.letter_from(:hippo, sunday) == [4] and mail.letter_from(:hippo, monday) == []
}

test "a clipping can't be used again, that day or later" {
  var mail = sunday_post()
  mail.paste(1, monday)
  expect mail.paste(1, monday) fails Refusal.already_used
  expect mail.paste(1, tuesday) fails Refusal.already_used
}

test "a sentence can't be cut before its letter arrives" {
  var mail = sunday_post()
  expect mail.paste(0, sunday) fails Refusal.not_arrived
  expect mail.paste(5, monday) fails Refusal.not_arrived
}

test "a fourth clipping has to wait for the next day's letter" {
  var mail = sunday_post()
  for id in 0..3 { mail.paste(id, monday) }
  expect mail.paste(3, monday) fails Refusal.letter_full
  mail.paste(4, monday)
  mail.paste(3, tuesday)
  expect mail.pastes.size == 5
}
