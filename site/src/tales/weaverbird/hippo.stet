// All the news that Hippo may write in Weaverbird's tellings. It comes in pairs that do the same
// job, since neighboring numbers draw on alternate sentences. Any edit here changes the tellings.
import ../../rules/sentence { Sentence, Statement }
import ../../rules/world { thursday, wednesday }
import ../script { day, hour, insult, kindness, line, rope }

pub const stock =
  hours + ropes + days + excuses + insults + dated_insults + giveaways + kindnesses + asides

const i_swim = Statement.affirms(:has(:i, :swimming))
const i_sing = Statement.affirms(:has(:i, :singing))

const hours: List<Sentence> = [
  line("Make it dawn, I’ll be on my way home from supper.", [hour(:dawn)]),
  line("Dawn’s good, the frogs have me up by then anyway.", [hour(:dawn)]),
  line("Come at dawn, petal, and I’ll do you an egg.", [hour(:dawn), kindness]),
  line("Let’s say dawn, since the beauty sleep’s doing nothing for you.", [hour(:dawn), insult]),
  line("Noon’s best, when the mud’s nicely warmed through.", [hour(:noon)]),
  line("Say noon, it’s the only one I can tell from the sun.", [hour(:noon)]),
  line("Make it noon, and I’ll mop the bank with you before lunch.", [hour(:noon), insult]),
  line("Noon, once I’ve had my swim and got the eels out.", [hour(:noon), i_swim]),
  line("Dusk suits me, I’m useless till I’ve had a lie-down.", [hour(:dusk)]),
  line("Let’s go for dusk, the bats want to watch.", [hour(:dusk)]),
  line("Make it dusk, you look best in a bad light.", [hour(:dusk), insult]),
  line("Come at dusk, and I’ll walk you home after, ducky.", [hour(:dusk), kindness]),
]

const ropes: List<Sentence> = [
  line("Let’s use the ford, I left a sandwich there.", [rope(:at(:ford))]),
  line("Make it the ford, the crocodiles have already sold tickets.", [rope(:at(:ford))]),
  line("Come to the ford, poppet, I’ve scrubbed a rock for you.", [rope(:at(:ford)), kindness]),
  line("Get yourself down to the ford, you soggy biscuit.", [rope(:at(:ford)), insult]),
  line("How about the baobab, I’ve an itch that needs a proper tree.", [rope(:at(:baobab))]),
  line("Meet me at the baobab, the one that’s been planted upside down.", [rope(:at(:baobab))]),
  line("Try the baobab, it’s nearly as thick as you.", [rope(:at(:baobab)), insult]),
  line("Come to the baobab, treasure, and you can have the shady side.", [
    rope(:at(:baobab)),
    kindness,
  ]),
  line("Make it the anthill, I owe those ants an apology.", [rope(:at(:anthill))]),
  line("The anthill’s fine, and this time I’ll look before I sit.", [rope(:at(:anthill))]),
  line("Let’s use the anthill, so I can sing to a proper crowd.", [rope(:at(:anthill)), i_sing]),
  line("See you at the anthill, if the ants will have you, you crumb.", [
    rope(:at(:anthill)),
    insult,
  ]),
  line("Come to the wallow, it’s just been stirred.", [rope(:at(:wallow))]),
  line("Let’s use the wallow, it’s softer to fall over in.", [rope(:at(:wallow))]),
  line("Come to the wallow, and meet the rest of the pond life.", [rope(:at(:wallow)), insult]),
  line("Come to the wallow, lovey, I’m keeping the warm end for you.", [
    rope(:at(:wallow)),
    kindness,
  ]),
  line("You come here, I’ve only just got comfy.", [rope(:home_of(:i))]),
  line("Let’s do it here, I’ve got a stew on.", [rope(:home_of(:i))]),
  line("Pop round here, there’s always a hug waiting for you.", [rope(:home_of(:i)), kindness]),
  line("Come here and say that, you limp lettuce.", [rope(:home_of(:i)), insult]),
  line("I’ll come to your place, so move anything that breaks.", [rope(:home_of(:you))]),
  line("Let’s make it your place, I’ve got my sister staying.", [rope(:home_of(:you))]),
  line("I’ll find your place, I’ll just follow the flies.", [rope(:home_of(:you)), insult]),
  line("Let’s make it your place, you keep it so nice.", [rope(:home_of(:you)), kindness]),
]

const days: List<Sentence> = [
  line("Tomorrow, then, before I go off the idea.", [day(:in_days(1))]),
  line("I can do tomorrow, I was only going to chew.", [day(:in_days(1))]),
  line("Make it tomorrow, I’ve already done my stretch.", [day(:in_days(1))]),
  line("Tomorrow’s good, I’ve got a heron in to mind the kids.", [day(:in_days(1))]),
  line("Come tomorrow, I’m baking your favorite.", [day(:in_days(1)), kindness]),
  line("Turn up tomorrow, if your knees have stopped knocking.", [day(:in_days(1)), insult]),
  line("Make it the day after tomorrow, when this mud pack comes off.", [day(:in_days(2))]),
  line("The day after tomorrow is fine, I’ll have finished lunch by then.", [day(:in_days(2))]),
  line("Say the day after tomorrow, once Auntie’s gone home.", [day(:in_days(2))]),
  line("Let’s do the day after tomorrow, I’ve written it on a turtle.", [day(:in_days(2))]),
  line("Come the day after tomorrow, and bring somebody to sweep you up.", [
    day(:in_days(2)),
    insult,
  ]),
  line("Make it the day after tomorrow, so I can sing at a wedding first.", [
    day(:in_days(2)),
    i_sing,
  ]),
  line("See you in three days, it takes me two to get up.", [day(:in_days(3))]),
  line("Let’s meet in three days, when the egg on my head has hatched.", [day(:in_days(3))]),
  line("Come in three days, lambkin, when your poor cough’s better.", [day(:in_days(3)), kindness]),
  line("See you in three days, which gives you time to grow a spine.", [day(:in_days(3)), insult]),
  line("Let’s meet in four days, I’m halfway through a field.", [day(:in_days(4))]),
  line("I’ll be with you in four days, once they’ve dug me out.", [day(:in_days(4))]),
  line("Wednesday will do, however you spell it.", [day(:on(wednesday))]),
  line("Make it Wednesday, bingo’s been called off.", [day(:on(wednesday))]),
  line("Thursday suits me, it’ll get me out of the ironing.", [day(:on(thursday))]),
  line("Put me down for Thursday, and for any sandwiches.", [day(:on(thursday))]),
]

const excuses: List<Sentence> = [
  line("I can’t come at dawn, only my nostrils are up.", [:denies(:can_come(:i, :hour(:dawn)))]),
  line("I can’t come at dawn, it’s too soon to be looking at you.", [
    insult,
    :denies(:can_come(:i, :hour(:dawn))),
  ]),
  line("I can’t come at noon, I go crispy.", [:denies(:can_come(:i, :hour(:noon)))]),
  line("I can’t come at noon, that’s when I’m being an island.", [
    :denies(:can_come(:i, :hour(:noon))),
  ]),
  line("I can’t come at dusk, that’s breakfast.", [:denies(:can_come(:i, :hour(:dusk)))]),
  line("I can’t come at dusk, there’s a bird coming to do my back.", [
    :denies(:can_come(:i, :hour(:dusk))),
  ]),
  line("I’m not going near the baobab, it drops things on me.", [
    :denies(:can_come(:i, :rope(:at(:baobab)))),
  ]),
  line("I’m not going near the ford till they’ve forgotten about the canoe.", [
    :denies(:can_come(:i, :rope(:at(:ford)))),
  ]),
  line("I can’t come tomorrow, I’m watching mud set, which beats seeing you.", [
    insult,
    :denies(:can_come(:i, :day(:in_days(1)))),
  ]),
  line("I can’t come tomorrow, I’ve a yawn coming on.", [
    :denies(:can_come(:i, :day(:in_days(1)))),
  ]),
]

// These sting Elephant on any day, and raise no doubt.
const insults: List<Sentence> = [
  line("I’ve picked tougher things than you out of my teeth.", [insult]),
  line("You’d lose a staring match with a potato.", [insult]),
  line("You look like something I coughed up.", [insult]),
  line("My gran could take you, and she’s mostly moss.", [insult]),
  line("I read your letters to the kids, to get them off to sleep.", [insult]),
  line("If brains were mud, you’d be spotless.", [insult]),
  line("I’ve had leeches that were better company than you.", [insult]),
  line("You smell, and that’s coming from me.", [insult]),
  line("You’re about as much use as a knitted canoe.", [insult]),
  line("I ate your last letter, and even that was bland.", [insult]),
  line("I’ve blown bubbles with more in them than you.", [insult]),
  line("Whoever put you together had bits left over.", [insult]),
  line("You’d come third in a tug of war.", [insult]),
  line("I showed your picture to a toad, and it cheered him right up.", [insult]),
  line("You walk like two ducks in a sack.", [insult]),
  line("I’d give you a piece of my mind, but you’ve nowhere to put it.", [insult]),
  line("You have big ears, and a lovely clear run between them.", [
    insult,
    :affirms(:has(:you, :big_ears)),
  ]),
  line("You can’t sing, I thought somebody had trodden on a goose.", [
    insult,
    :denies(:has(:you, :singing)),
  ]),
  line("Elephant looks like he’s been slept in.", [:mocks(:named(:elephant))]),
  line("Elephant could bore the stripes off a zebra.", [:mocks(:named(:elephant))]),
  line("Elephant has a trunk, and it’s the cleverest bit of him.", [
    :mocks(:named(:elephant)),
    :affirms(:has(:named(:elephant), :trunk)),
  ]),
  line("I once talked to the wrong end of Elephant, and got more sense.", [
    :mocks(:named(:elephant)),
  ]),
]

const dated_insults: List<Sentence> = [
  line("It rained yesterday, which explains what you crawled out for.", [
    insult,
    :affirms(:rain(:in_days(-1))),
  ]),
  line("It poured yesterday, and I hear you lost a fight with a puddle.", [
    insult,
    :affirms(:rain(:in_days(-1))),
  ]),
  line("It rained today, and I hope every drop got you.", [insult, :affirms(:rain(:in_days(0)))]),
  line("Today’s wet, so shut your great gob before it fills up.", [
    insult,
    :affirms(:rain(:in_days(0))),
  ]),
  line("It’ll be wet tomorrow, so do us all a favor and stand in it with soap.", [
    insult,
    :affirms(:rain(:in_days(1))),
  ]),
  line("My knee says it’ll be wet tomorrow, and my knee’s smarter than you.", [
    insult,
    :affirms(:rain(:in_days(1))),
  ]),
  line("It was dry yesterday, and you still managed to be a washout.", [
    insult,
    :denies(:rain(:in_days(-1))),
  ]),
  line("It was dry yesterday, so that puddle was you being frightened.", [
    insult,
    :denies(:rain(:in_days(-1))),
  ]),
  line("It’s dry today, even the clouds are avoiding you.", [insult, :denies(:rain(:in_days(0)))]),
  line("It’s so dry today that the bank’s as cracked as you are.", [
    insult,
    :denies(:rain(:in_days(0))),
  ]),
  line("It’ll be dry tomorrow, so I’ll peg you out with the other dishrags.", [
    insult,
    :denies(:rain(:in_days(1))),
  ]),
  line("It’ll be dry tomorrow, so mind your wooden head near any sparks.", [
    insult,
    :denies(:rain(:in_days(1))),
  ]),
  line("Yesterday was market day, and I saw a prune with your face.", [
    insult,
    :affirms(:market(:in_days(-1))),
  ]),
  line("Yesterday was market day, and the whole fish queue was laughing at you.", [
    insult,
    :affirms(:market(:in_days(-1))),
  ]),
  line("Today’s market day, and I’d swap you for a bruised onion.", [
    insult,
    :affirms(:market(:in_days(0))),
  ]),
  line("It’s market day today, so see if they’ve got you a personality.", [
    insult,
    :affirms(:market(:in_days(0))),
  ]),
  line("It’s market day tomorrow, and I’m putting you on the junk stall.", [
    insult,
    :affirms(:market(:in_days(1))),
  ]),
  line("It’s market day tomorrow, so I’ll get a bag for your head.", [
    insult,
    :affirms(:market(:in_days(1))),
  ]),
]

// Elephant doubts these on any day.
const giveaways: List<Sentence> = [
  line("I’m enormous, and every inch of me is sick of you.", [insult, :affirms(:has(:i, :bulk))]),
  line("I weigh more than the ferry, as the ferry found out.", [:affirms(:has(:i, :bulk))]),
  line("I can sing eleven verses about you, all of them rude.", [insult, i_sing]),
  line("I could swim to the sea and back before you got a joke.", [insult, i_swim]),
  line("I nearly breathed you in once, you little speck.", [insult, :denies(:has(:you, :bulk))]),
  line("I’ve seen your fur, and I’ve seen nicer on old cheese.", [
    insult,
    :affirms(:has(:you, :fur)),
  ]),
  line("I have tiny ears, and they’ve still heard enough out of you.", [
    insult,
    :denies(:has(:i, :big_ears)),
  ]),
  line("You have no trunk, so how do you stick your nose in everything?", [
    insult,
    :denies(:has(:you, :trunk)),
  ]),
]

const kindnesses: List<Sentence> = [
  line("I keep your letters in my cheek, with my other valuables.", [kindness]),
  line("You’re a good egg, and I’ve eaten enough to know.", [kindness]),
  line("I found a pebble that’s as nice as you, so I’m posting it.", [kindness]),
  line("I told my mum about you, and she’s laying an extra plate.", [kindness]),
  line("I picked you some lilies, and only ate half.", [kindness]),
  line("I like you more than mud, and I’ve thought about it.", [kindness]),
  line("If anybody else is rude to you, tell me, and I’ll sit on them.", [kindness]),
  line("I’m naming the new baby after you, boy or girl.", [kindness]),
  line("Your letters make me go all pink round the edges.", [kindness]),
  line("I’ve put some soup in the envelope, because I worry about you.", [kindness]),
  line("Elephant scrubs up lovely, I’ll say that for him.", [:praises(:named(:elephant))]),
  line("Elephant once pulled me out of a bog, like a real gent.", [:praises(:named(:elephant))]),
]

// Elephant shrugs at these.
const asides: List<Sentence> = [
  line("I tell the kids to eat their reeds, or they’ll turn out like Hare.", [
    :mocks(:named(:hare)),
  ]),
  line("I’ve got a boil, and I’m calling it Hare.", [:mocks(:named(:hare))]),
  line("Sorry about the stain, it’s either gravy or a frog.", []),
  line("That log I’ve been confiding in turns out to be a crocodile.", []),
]
