// One telling of the story, which is a level of the game.
import ./knowledge { Almanac }
import ./reader { Character }
import ./sentence { Sentence }
import ./world { Day, Giant }

// `news` has what the giant writes each night, from Sunday on, whatever Hare has said.
pub data Role { character: Character, news: List<List<Sentence>> }

// One day's two letters, as the words of their clippings.
pub data Post { to_elephant: List<Text>, to_hippo: List<Text> }

pub fn Post.to(self, giant: Giant) -> [Text] {
  if giant == :elephant { @to_elephant } else { @to_hippo }
}

pub data Tale {
  title: Text,
  teller: Text,
  opening: Text,
  hints: List<Text>,
  // A spotless win from Monday on, if the tale gives one as its last hint.
  solution: List<Post> = [],
  almanac: Almanac,
  // A giant sees through the trick when its suspicion reaches this.
  patience: Int,
  elephant: Role,
  hippo: Role,
}

pub fn Tale.news(self, giant: Giant, night: Day) -> List<Sentence> {
  nights = if giant == :elephant { @elephant.news } else { @hippo.news }
  nights.get(night) else []
}
