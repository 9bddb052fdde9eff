// The last telling, in which most insults are true on only one day of the week.
import ../rules/knowledge { Almanac }
import ../rules/reader { Character }
import ../rules/sentence { Sentence }
import ../rules/tale { Role, Tale }
import ../rules/world { friday, saturday, sunday, thursday, tuesday, wednesday }
import ./script { day, hour, insult, kindness, line, rope }

pub const telling = Tale {
  title: "Weather Permitting",
  teller: "Tortoise",
  opening: "Both giants are busy, sharp-eyed, and dangerously inclined to like you.",
  hints: [
    "Aim for Saturday at dawn, at the ford. Each giant will need five insults, so save the ones about rain and markets for a day that makes them true again.",
    "Hippo won’t write a date that’s safe to send unless she’s tricked into it. Offer her one while she still has no rope to go to, and keep her answer until it points at Saturday.",
    "Send Hippo “tomorrow” on Tuesday and “in three days” on Wednesday, and only then the ford. Her “see you tomorrow” goes to Elephant on Friday.",
  ],
  almanac: Almanac {
    last_day: saturday,
    rainy_days: [sunday, wednesday],
    market_days: [tuesday, friday],
  },
  patience: 2,
  elephant: Role {
    character: Character { temper: -1, refuses: [:day(thursday), :hour(:noon)] },
    news: from_elephant,
  },
  hippo: Role {
    character: Character { temper: -1, refuses: [:day(friday), :hour(:dusk)] },
    news: from_hippo,
  },
}

const from_elephant: List<List<Sentence>> = [
  [
    line("Do come at dawn, my dear, and I shall bring breakfast.", [hour(:dawn), kindness]),
    line("Dusk has a certain grandeur, too.", [hour(:dusk)]),
    line("I might fit you in, in three days.", [day(:in_days(3))]),
    line("Today is wet, and you are a drip.", [insult, :affirms(:rain(:in_days(0)))]),
  ],
  [
    line("Why not tomorrow?", [day(:in_days(1))]),
    line("Tomorrow is market day, so do buy yourself some manners.", [
      insult,
      :affirms(:market(:in_days(1))),
    ]),
    line("You cannot sing a note.", [insult, :denies(:has(:you, :singing))]),
    line("Hippo has the loveliest smile on the river.", [:praises(:named(:hippo))]),
  ],
  [
    line("Hippo is a barrel with feet.", [:mocks(:named(:hippo))]),
    line("The very name of Hare makes the hyenas laugh.", [:mocks(:named(:hare))]),
    line("I think of you whenever I blow my trunk.", [insult, :affirms(:has(:i, :trunk))]),
  ],
  [
    line("I cannot come tomorrow, as I am seeing someone who matters.", [
      insult,
      :denies(:can_come(:i, :day(:in_days(1)))),
    ]),
    line("Yesterday was as dry as your conversation.", [insult, :denies(:rain(:in_days(-1)))]),
    line("I never forget a friend like you.", [kindness]),
  ],
  [
    line("It rained yesterday, and I blame you.", [insult, :affirms(:rain(:in_days(-1)))]),
    line("I have been bored by experts, but you have a gift.", [insult]),
    line("There is more fur on you than sense.", [insult, :affirms(:has(:you, :fur))]),
  ],
]

const from_hippo: List<List<Sentence>> = [
  [
    line("Meet me at the ford, sweetheart.", [rope(:at(:ford)), kindness]),
    line("I’m at my best around noon.", [hour(:noon)]),
    line("It poured today, and it’s still more fun than you.", [
      insult,
      :affirms(:rain(:in_days(0))),
    ]),
  ],
  [
    line("I could use your ears for a tent.", [insult, :affirms(:has(:you, :big_ears))]),
    line("Come here if you dare, coward.", [rope(:home_of(:i)), insult]),
    line("I’ve always had a soft spot for Elephant.", [:praises(:named(:elephant))]),
  ],
  [
    line("Today’s market day, and nobody would buy you.", [insult, :affirms(:market(:in_days(0)))]),
    line("You haven’t even got a trunk to pull with.", [insult, :denies(:has(:you, :trunk))]),
    line("You’re the best pen pal I ever had.", [kindness]),
  ],
  [
    line("Elephant couldn’t pull a muscle.", [:mocks(:named(:elephant))]),
    line("I weigh more than your whole sorry family.", [insult, :affirms(:has(:i, :bulk))]),
    line("Don’t catch cold, now.", [kindness]),
  ],
  [
    line("I can’t come tomorrow, and you’re not worth it anyway.", [
      insult,
      :denies(:can_come(:i, :day(:in_days(1)))),
    ]),
    line("Saturday, then, after I’ve had my swim.", [
      day(:on(saturday)),
      :affirms(:has(:i, :swimming)),
    ]),
    line("Tortoise could pull harder than you.", [insult]),
  ],
]
