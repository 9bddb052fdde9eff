// The tales: three that are written by hand, from the easiest to the hardest, and Weaverbird's.
import json { Json }
import ../rules/tale { Tale }
import ./crocodile
import ./grandmother
import ./tortoise
import ./weaverbird/numbers { Number, parse_number, title_of }
import ./weaverbird/weaver

pub type Telling = grandmother | crocodile | tortoise | weaverbird(Serial)
pub Telling is Json

// A save writes a number twice, as in "008-008", so that a slip in one digit can't hand its week,
// or its win, to another number.
pub data Serial { number: Number }

pub Serial is StandIn {
  fn stand_in(self) -> Text { doubled(@number) }

  fn from_stand_in(take text: Text) -> Serial? {
    number = try parse_number(text.cut('-').0)
    if text == doubled(number) { Serial { number } } else { none }
  }
}

fn doubled(number: Number) -> Text { "{number.zero_pad(3)}-{number.zero_pad(3)}" }

pub fn numbered(number: Number) -> Telling { :weaverbird(Serial { number }) }

pub const handwritten: List<Telling> = [:grandmother, :crocodile, :tortoise]

pub fn Telling.tale(self) -> Tale {
  match self {
    :grandmother => grandmother.telling
    :crocodile => crocodile.telling
    :tortoise => tortoise.telling
    :weaverbird(serial) => weaver.tell(serial.number)
  }
}

// This doesn't weave the tale, since a notice may have hundreds to name.
pub fn Telling.title(self) -> Text {
  if self is :weaverbird(serial) { title_of(serial.number) } else { @tale().title }
}

// What an address calls the telling.
pub fn Telling.name(self) -> Str {
  match self {
    :grandmother => "grandmother"
    :crocodile => "crocodile"
    :tortoise => "tortoise"
    :weaverbird(_) => "weaverbird"
  }
}

pub fn Telling.address(self) -> Href {
  if self is :weaverbird(serial) { return "?telling=weaverbird&number={serial.number}" }
  "?telling={@name()}"
}
