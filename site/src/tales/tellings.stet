// The tales, from the easiest to the hardest.
import ../rules/tale { Tale }
import ./grandmother

pub type Telling = | grandmother

pub fn Telling.tale(self) -> Tale {
  match self {
    :grandmother => grandmother.telling
  }
}
