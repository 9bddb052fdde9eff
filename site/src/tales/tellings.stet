// The tales, from the easiest to the hardest.
import ../rules/tale { Tale }
import ./crocodile
import ./grandmother
import ./tortoise

pub type Telling = grandmother | crocodile | tortoise

pub fn Telling.tale(self) -> Tale {
  match self {
    :grandmother => grandmother.telling
    :crocodile => crocodile.telling
    :tortoise => tortoise.telling
  }
}
