// The second telling, in which "here" and "your place" move too.
import ../rules/knowledge { Almanac }
import ../rules/reader { Character }
import ../rules/sentence { Sentence }
import ../rules/tale { Role, Tale }
import ../rules/world { friday, monday, sunday, wednesday }
import ./script { day, hour, insult, kindness, line, rope }

pub const telling = Tale {
  title: "Your Place or Mine",
  teller: "Crocodile",
  opening: "The ford is flooded, and neither giant will set foot in the other’s home.",
  hints: [
    "Look at what each giant won’t do. Only one hour and one rope suit them both.",
    "In a letter from Hare, “here” is the anthill. Elephant has written it already. Hippo will only write it if she thinks that Hare is coming to the wallow.",
    "On Monday, offer to come to Hippo’s place. On Tuesday, send her answer to Elephant, and send her his “come here”. Then aim for Friday at dusk.",
  ],
  almanac: Almanac {
    last_day: friday,
    rainy_days: [sunday, monday],
    market_days: [wednesday, friday],
  },
  patience: 3,
  elephant: Role {
    character: Character { temper: 0, refuses: [:hour(:dawn), :rope(:ford), :rope(:wallow)] },
    news: from_elephant,
  },
  hippo: Role {
    character: Character { temper: 0, refuses: [:hour(:noon), :rope(:ford), :rope(:baobab)] },
    news: from_hippo,
  },
}

const from_elephant: List<List<Sentence>> = [
  [
    line("I am prepared to come to your place.", [rope(:home_of(:you))]),
    line("Better still, come here.", [rope(:home_of(:i))]),
    line("Noon is the only civilized hour.", [hour(:noon)]),
    line("It rained today, and you are just as dreary.", [insult, :affirms(:rain(:in_days(0)))]),
  ],
  [
    line("Shall we say the day after tomorrow?", [day(:in_days(2))]),
    line("You swim like a stone, and think like one.", [insult, :denies(:has(:you, :swimming))]),
    line("Hippo sings like a blocked drain.", [
      :mocks(:named(:hippo)), :affirms(:has(:named(:hippo), :singing)),
    ]),
    line("I enclose a bun, to keep your strength up.", [kindness]),
  ],
  [
    line("Tomorrow is market day, and I would not give a turnip for you.", [
      insult,
      :affirms(:market(:in_days(1))),
    ]),
    line("You have all the charm of a tsetse fly.", [insult]),
    line("Hippo does have rather fine eyes.", [:praises(:named(:hippo))]),
  ],
  [
    line("I shall beat you with my trunk tied behind my back.", [
      insult,
      :affirms(:has(:i, :trunk)),
    ]),
    line("I have known dung beetles with better prospects than yours.", [insult]),
    line("You have been a most faithful correspondent.", [kindness]),
  ],
]

const from_hippo: List<List<Sentence>> = [
  [
    line("I’m not going near the ford in this flood.", [:denies(:can_come(:i, :rope(:at(:ford))))]),
    line("How about dawn?", [hour(:dawn)]),
    line("I could swim rings round a lump like you.", [insult, :affirms(:has(:i, :swimming))]),
    line("You’ve got a face like a dropped melon.", [insult]),
  ],
  [
    line("Dusk would do, you sweet old thing.", [hour(:dusk), kindness]),
    line("Elephant is just a windbag with a trunk on.", [
      :mocks(:named(:elephant)),
      :affirms(:has(:named(:elephant), :trunk)),
    ]),
    line("It rained yesterday, so at least you’ve had a wash.", [
      insult,
      :affirms(:rain(:in_days(-1))),
    ]),
    line("I swam out of my trunks again, so no peeking.", [:affirms(:has(:i, :swimming))]),
  ],
  [
    line("Let’s do it tomorrow.", [day(:in_days(1))]),
    line("Oh, make it the anthill, you tiny pest.", [
      rope(:at(:anthill)),
      insult,
      :denies(:has(:you, :bulk)),
    ]),
    line("I’ve sat on things with more wit than you.", [insult]),
    line("You’re easy to talk to, you know.", [kindness]),
  ],
  [
    line("I’ve had hiccups that scared me more than you do.", [insult]),
    line("I’ll have your fur for a bath mat.", [insult, :affirms(:has(:you, :fur))]),
    line("Elephant has a good heart, deep down.", [:praises(:named(:elephant))]),
  ],
]
