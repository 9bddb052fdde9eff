// One telling of the story, which is a level of the game.
import ./knowledge { Almanac }
import ./reader { Character }
import ./sentence { Sentence }
import ./world { Day, Giant }

// `news` has what the giant writes each night, from Sunday on, whatever Hare has said.
pub data Role { character: Character, news: List<List<Sentence>> }

pub data Tale {
  title: Text,
  teller: Text,
  opening: Text,
  hints: List<Text>,
  almanac: Almanac,
  // A giant sees through the trick when its suspicion reaches this.
  patience: Int,
  elephant: Role,
  hippo: Role,
}

pub fn Tale.news(self, giant: Giant, night: Day) -> List<Sentence> {
  nights = if giant == :elephant { @elephant.news } else { @hippo.news }
  nights.get(night) else []
}
