import ./world { monday, wednesday }

fn pointing(text: Str) -> List<Text> {
  pieces(text).filter(piece => piece.pointer is not none).map(piece => piece.text)
}

expect pointing("I’ll be at your place the day after tomorrow.")
  == ["I", "your place", "the day after tomorrow"]

expect pointing("Is anybody there, in the meadow?") == []
expect pointing("") == []

test "the pieces add up to the sentence" (parts: List<(u8, Text)>) {
  phrases = ["I", " ", "’", "my place", "your ", "Tomorrow", "the day after "]
  text = parts.map(((pick, filler)) => "{phrases[Int(pick) % phrases.size]}{filler}").join(" ")
  expect pieces(text).map(piece => piece.text).join("") == text
}

test "each shift says what a phrase meant, and what it will mean" {
  written = Heading { from: :elephant, to: :hare, date: monday }
  pasted = Heading { from: :hare, to: :hippo, date: wednesday }
  found = shifts("I want you here tomorrow, with my rope.", written, pasted)
  expect found.map(shift => "{shift.phrase}: {shift.was}, {shift.now}") == [
    "I: Elephant, Hare",
    "you: Hare, Hippo",
    "here: the baobab, the anthill",
    "tomorrow: Tuesday, Thursday",
  ]
}

fn meanings(text: Str) -> List<Text> {
  heading = Heading { from: :hare, to: :hippo, date: monday }
  pieces(text).filter_map(piece => piece.pointer).map(pointer => pointer.meaning(heading))
}

expect meanings("I, me, my, mine, myself") == List.filled(5, "Hare")
expect meanings("You, your, yours, yourself") == List.filled(4, "Hippo")
expect meanings("Here, my place, your place") == ["the anthill", "the anthill", "the wallow"]

expect meanings("Yesterday, today, tomorrow, the day after tomorrow")
  == ["Sunday", "Monday", "Tuesday", "Wednesday"]

expect meanings("In three days, in four days, in five days") == ["Thursday", "Friday", "Saturday"]
