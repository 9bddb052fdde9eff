// Finds the words in a sentence that change their meaning when it moves to another letter.
import ./sentence { Heading, Spot, When, Who }
import ./world { day_name }

pub type Pointer = who(Who) | when(When) | spot(Spot)

pub fn Pointer.meaning(self, heading: Heading) -> Text {
  match self {
    :who(who) => heading.who(who).title
    :when(when) => day_name(heading.day(when))
    :spot(spot) => heading.place(spot).title
  }
}

const longest_phrase = "the day after tomorrow".size

table pointer_for(phrase: Str) -> Pointer? {
  "i" or "me" or "my" or "mine" or "myself" => Pointer.who(:i)
  "you" or "your" or "yours" or "yourself"  => Pointer.who(:you)
  "here" or "my place"                      => Pointer.spot(:home_of(:i))
  "your place"                              => Pointer.spot(:home_of(:you))
  "yesterday"                               => Pointer.when(:in_days(-1))
  "today"                                   => Pointer.when(:in_days(0))
  "tomorrow"                                => Pointer.when(:in_days(1))
  "the day after tomorrow"                  => Pointer.when(:in_days(2))
  "in three days"                           => Pointer.when(:in_days(3))
  "in four days"                            => Pointer.when(:in_days(4))
  "in five days"                            => Pointer.when(:in_days(5))
  else                                      => none
}

// A stretch of a sentence, which is either one pointing phrase or the plain text between two.
pub data Piece { text: Text, pointer: Pointer? = none }

pub fn pieces(text: Str) -> List<Piece> {
  // The page draws a clipping from its pieces, so they have to spell it exactly.
  claim result.flat_map(piece => piece.text.bytes) == text.bytes

  var found = List<Piece>(), plain_from = 0
  for start in word_starts(text) {
    invariant plain_from <= text.size
      and found.flat_map(piece => piece.text.bytes) == text.bytes[..plain_from]

    if start < plain_from { continue }
    piece = longest_pointer(text[start..]) else continue
    if plain_from < start { found.push(Piece { text: text[plain_from..start] }) }
    plain_from = start + piece.text.size
    found.push(piece)
  }

  if plain_from < text.size { found.push(Piece { text: text[plain_from..] }) }
  found
}

// The longest wins, so that "your place" is a spot and not a person.
fn longest_pointer(rest: Str) -> Piece? {
  for end in reverse 1..=min(rest.size, longest_phrase) {
    if not is_letter(rest, end - 1) or is_letter(rest, end) { continue }
    pointer = pointer_for(rest[..end].lower_ascii()) else continue
    return Piece { text: rest[..end], pointer }
  }

  none
}

fn word_starts(text: Str) -> List<Int> {
  List
    .filled_by(text.size, at => at)
    .filter(at => is_letter(text, at) and not is_letter(text, at - 1))
}

fn is_letter(text: Str, at: Int) -> Bool {
  0 <= at < text.size and text[at] is 'a'..='z' | 'A'..='Z'
}

// How a phrase's meaning changes between the letter that it was cut from and the one it's put in.
pub data Shift { phrase: Text, pointer: Pointer, was: Text, now: Text }

// Each pointer is listed once, under the first phrase that makes it.
pub fn shifts(text: Str, written: Heading, pasted: Heading) -> List<Shift> {
  var found = List<Shift>()
  for piece in pieces(text) {
    pointer = piece.pointer else continue
    if found.any(shift => shift.pointer == pointer) { continue }
    found.push(Shift {
      phrase: piece.text,
      pointer,
      was: pointer.meaning(written),
      now: pointer.meaning(pasted),
    })
  }

  found
}
