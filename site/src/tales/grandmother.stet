// The first telling, which teaches "I", "you" and "tomorrow".
import ../rules/knowledge { Almanac }
import ../rules/reader { Character }
import ../rules/sentence { Sentence }
import ../rules/tale { Role, Tale }
import ../rules/world { sunday, thursday }
import ./script { day, hour, insult, kindness, line, rope }

pub const telling = Tale {
  title: "A Length of Rope",
  teller: "Grandmother",
  opening: "Three days of post, two short tempers, and one trunk too many.",
  hints: [
    "Each giant needs a day, an hour, a rope and two insults. Leave out any sentence that would give Hare a trunk or make Hare enormous, and remember whose ears are tiny.",
    "A giant who agrees to something says so in the next letter. Send Elephant’s ford to Hippo, and you can cut out her answer and send it back to him.",
    "Hippo names Thursday. Elephant only says “tomorrow”, so keep that one until Wednesday.",
  ],
  almanac: Almanac { last_day: thursday, rainy_days: [sunday], market_days: [] },
  patience: 3,
  elephant: Role { character: Character { temper: 1, refuses: [] }, news: from_elephant },
  hippo: Role { character: Character { temper: 1, refuses: [] }, news: from_hippo },
}

const from_elephant: List<List<Sentence>> = [
  [
    line("You are a very foolish animal.", [insult]),
    line("I could lift you with the tip of my trunk.", [insult, :affirms(:has(:i, :trunk))]),
    line("Let us settle this at the ford.", [rope(:at(:ford))]),
    line("I trust that your dear mother is well.", [kindness]),
  ],
  [
    line("Let us have it over with tomorrow.", [day(:in_days(1))]),
    line("Those long ears of yours must be ornamental.", [insult, :affirms(:has(:you, :big_ears))]),
    line("I have pulled up weeds with more fight than you.", [insult]),
    line("You do write a charming letter.", [kindness]),
  ],
  [
    line("Come at dawn, when my trunk is freshest.", [hour(:dawn), :affirms(:has(:i, :trunk))]),
    line("Your manners are worse than your handwriting.", [insult]),
    line("I shall rather miss you when this is over.", [kindness]),
    line("You may have the last of my marula jam.", [kindness]),
  ],
]

const from_hippo: List<List<Sentence>> = [
  [
    line("You’re all ears and no sense.", [insult, :affirms(:has(:you, :big_ears))]),
    line("I’m enormous, in case you’re too dim to notice.", [insult, :affirms(:has(:i, :bulk))]),
    line("Dawn suits me, before the flies are up.", [hour(:dawn)]),
    line("Still, it’s lovely to hear from you.", [kindness]),
  ],
  [
    line("Make it Thursday.", [day(:on(thursday))]),
    line("I’ll drag you through the mud by your fur.", [insult, :affirms(:has(:you, :fur))]),
    line("I could beat you in my sleep.", [insult]),
    line("You’ve got pluck, I’ll give you that.", [kindness]),
  ],
  [
    line("Come to the ford, you little squirt.", [
      rope(:at(:ford)),
      insult,
      :denies(:has(:you, :bulk)),
    ]),
    line("I’ve met tree trunks that were brighter than you.", [insult]),
    line("You’re not so bad, really.", [kindness]),
    line("I’ve saved you half a melon.", [kindness]),
  ],
]
