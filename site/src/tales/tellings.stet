// The tales, from the easiest to the hardest.
import json { Json }
import ../rules/tale { Tale }
import ./crocodile
import ./grandmother
import ./tortoise

pub type Telling = grandmother | crocodile | tortoise
pub Telling is Json

pub fn Telling.next(self) -> Telling? { Telling.all.get(Int(self) + 1) }

pub fn Telling.tale(self) -> Tale {
  match self {
    :grandmother => grandmother.telling
    :crocodile => crocodile.telling
    :tortoise => tortoise.telling
  }
}
