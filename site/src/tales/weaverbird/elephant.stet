// All the news that Elephant may write in Weaverbird's tellings. It comes in pairs that do the same
// job, since neighboring numbers draw on alternate sentences. Any edit here changes the tellings.
import ../../rules/sentence { Sentence, Statement }
import ../../rules/world { thursday, wednesday }
import ../script { day, hour, insult, kindness, line, rope }

pub const stock =
  hours + ropes + days + excuses + insults + dated_insults + giveaways + kindnesses + asides

const my_trunk = Statement.affirms(:has(:i, :trunk))

const hours: List<Sentence> = [
  line("History is made at dawn, and I intend to be present.", [hour(:dawn)]),
  line("Dawn is traditional for affairs of honor.", [hour(:dawn)]),
  line("Let it be dawn, while the light is too poor to see your face.", [hour(:dawn), insult]),
  line("Come at dawn, and I shall warm a cushion for you.", [hour(:dawn), kindness]),
  line("I propose noon, when my shadow is at its tidiest.", [hour(:noon)]),
  line("Noon falls conveniently between my two luncheons.", [hour(:noon)]),
  line("Come at noon, and stand in the shade of my trunk.", [hour(:noon), my_trunk]),
  line("Let us say noon, since you are too idle to rise sooner.", [hour(:noon), insult]),
  line("I suggest dusk, when my profile is at its best.", [hour(:dusk)]),
  line("Dusk would allow me to dress for the occasion.", [hour(:dusk)]),
  line("Let it be dusk, for a sunset is better with a friend like you.", [hour(:dusk), kindness]),
  line("Come at dusk, with the other vermin.", [hour(:dusk), insult]),
]

const ropes: List<Sentence> = [
  line("I choose the ford, scene of all my family’s triumphs.", [rope(:at(:ford))]),
  line("I have reserved the ford, and notified the herons.", [rope(:at(:ford))]),
  line("Let us try the ford, which is nearly as shallow as you.", [rope(:at(:ford)), insult]),
  line("Come to the ford, and I shall be proud to hold your hat.", [rope(:at(:ford)), kindness]),
  line("Let us use the baobab, which has seating for my admirers.", [rope(:at(:baobab))]),
  line("I nominate the baobab, where a plaque can be put up afterwards.", [rope(:at(:baobab))]),
  line("Do come to the baobab, where you shall have the good china.", [
    rope(:at(:baobab)),
    kindness,
  ]),
  line("Report to the baobab, by the entrance marked Riffraff.", [rope(:at(:baobab)), insult]),
  line("The anthill will do, if the ants can be persuaded to tidy.", [rope(:at(:anthill))]),
  line("I have consulted a map, and it recommends the anthill.", [rope(:at(:anthill))]),
  line("Let us meet at the anthill, among your intellectual superiors.", [
    rope(:at(:anthill)),
    insult,
  ]),
  line("Expect me at the anthill, shortly after my trunk.", [rope(:at(:anthill)), my_trunk]),
  line("I could endure the wallow, given a plank to stand on.", [rope(:at(:wallow))]),
  line("Let it be the wallow, as my physician has prescribed mud.", [rope(:at(:wallow))]),
  line("Let us use the wallow, and have your fur cleaned afterwards.", [
    rope(:at(:wallow)), :affirms(:has(:you, :fur)),
  ]),
  line("I suggest the wallow, where your smell will pass unremarked.", [
    rope(:at(:wallow)),
    insult,
  ]),
  line("Pray come here, as the lawn has just been rolled.", [rope(:home_of(:i))]),
  line("I receive challengers here, by appointment.", [rope(:home_of(:i))]),
  line("Come here, and wipe your feet, you grubby article.", [rope(:home_of(:i)), insult]),
  line("Do come here, for you brighten the old house so.", [rope(:home_of(:i)), kindness]),
  line("I shall call at your place, and I expect to be announced.", [rope(:home_of(:you))]),
  line("Let it be your place, as I have the decorators in.", [rope(:home_of(:you))]),
  line("Let it be your place, for you are the perfect host.", [rope(:home_of(:you)), kindness]),
  line("I shall come to your place, having always wished to see a hovel.", [
    rope(:home_of(:you)),
    insult,
  ]),
]

const days: List<Sentence> = [
  line("Come tomorrow, as I have had a cancellation.", [day(:in_days(1))]),
  line("My secretary bird has penciled you in for tomorrow.", [day(:in_days(1))]),
  line("Tomorrow would suit, as my speech is nearly finished.", [day(:in_days(1))]),
  line("Let the minutes show that I proposed tomorrow.", [day(:in_days(1))]),
  line("Come tomorrow, and bring whatever passes for your courage.", [day(:in_days(1)), insult]),
  line("Do say tomorrow, for I am longing to see you.", [day(:in_days(1)), kindness]),
  line("I am at liberty the day after tomorrow, between naps.", [day(:in_days(2))]),
  line("Let us say the day after tomorrow, which has a statesmanlike ring.", [day(:in_days(2))]),
  line("My horoscope and I both favor the day after tomorrow.", [day(:in_days(2))]),
  line("Let us meet the day after tomorrow, once my statue is unveiled.", [day(:in_days(2))]),
  line("Come the day after tomorrow, when my trunk is out of its curlers.", [
    day(:in_days(2)),
    my_trunk,
  ]),
  line("I shall deal with you the day after tomorrow, with the other rubbish.", [
    day(:in_days(2)),
    insult,
  ]),
  line("Let us meet in three days, when my committee has reported.", [day(:in_days(3))]),
  line("Protocol requires that we meet in three days, in hats.", [day(:in_days(3))]),
  line("Meet me in three days, if you can count so high.", [day(:in_days(3)), insult]),
  line("Let us meet in three days, for you deserve a rest first.", [day(:in_days(3)), kindness]),
  line("Let us meet in four days, when the trophy has been engraved.", [day(:in_days(4))]),
  line("Haste is vulgar, so I shall see you in four days.", [day(:in_days(4))]),
  line("Wednesday is the sensible choice, and I hereby make it.", [day(:on(wednesday))]),
  line("My family has always pulled on Wednesday, and so shall I.", [day(:on(wednesday))]),
  line("Come on Thursday, as I have already paid the brass band.", [day(:on(thursday))]),
  line("It must be Thursday, for the napkins have been embroidered.", [day(:on(thursday))]),
]

const excuses: List<Sentence> = [
  line("I cannot come at dawn, when my wrinkles are being pressed.", [
    :denies(:can_come(:i, :hour(:dawn))),
  ]),
  line("I cannot come at dawn, and doubt that it exists.", [:denies(:can_come(:i, :hour(:dawn)))]),
  line("I cannot come at noon, which I devote to standing still.", [
    :denies(:can_come(:i, :hour(:noon))),
  ]),
  line("I cannot come at noon, as you would put me off my luncheon.", [
    insult,
    :denies(:can_come(:i, :hour(:noon))),
  ]),
  line("I cannot come at dusk, when I am booked as a silhouette.", [
    :denies(:can_come(:i, :hour(:dusk))),
  ]),
  line("I cannot come at dusk, as that is when I do my remembering.", [
    :denies(:can_come(:i, :hour(:dusk))),
  ]),
  line("I cannot come to the ford until a certain heron apologizes.", [
    :denies(:can_come(:i, :rope(:at(:ford)))),
  ]),
  line("I cannot come to the anthill, where a mouse has been reported.", [
    :denies(:can_come(:i, :rope(:at(:anthill)))),
  ]),
  line("I cannot come tomorrow, as I am opening a shrub.", [
    :denies(:can_come(:i, :day(:in_days(1)))),
  ]),
  line("I cannot come tomorrow, having set it aside for ignoring you.", [
    insult,
    :denies(:can_come(:i, :day(:in_days(1)))),
  ]),
]

// These sting Hippo on any day, and raise no doubt.
const insults: List<Sentence> = [
  line("I have had more stimulating letters from the water board.", [insult]),
  line("You are a footnote, and I intend to supply the foot.", [insult]),
  line("I have looked you up, and you are listed under Miscellaneous.", [insult]),
  line("Your last letter is now improving my rhubarb.", [insult]),
  line("You have the bearing of a collapsed deck chair.", [insult]),
  line("I should call you a nincompoop, but I dislike flattery.", [insult]),
  line("You lower the tone of the entire continent.", [insult]),
  line("My memoirs will mention you, among the misprints.", [insult]),
  line("If you ever have an idea, do have it stuffed and mounted.", [insult]),
  line("I have seen more backbone in a custard than in you.", [insult]),
  line("Even the vultures have declined to take an interest in you.", [insult]),
  line("Your family tree is, I understand, a weed.", [insult]),
  line("You bring joy to every gathering that you leave.", [insult]),
  line("I have corrected your spelling, and have sent out for more ink.", [insult]),
  line("A warthog was mistaken for you, and is suing.", [insult]),
  line("You are what comes of letting just anybody evolve.", [insult]),
  line("You have no trunk, and nothing else to recommend you.", [
    insult,
    :denies(:has(:you, :trunk)),
  ]),
  line("I have big ears, and have yet to hear any good of you.", [
    insult,
    :affirms(:has(:i, :big_ears)),
  ]),
  line("Hippo resembles a sofa that has been left in a pond.", [:mocks(:named(:hippo))]),
  line("Hippo has the table manners of a landslide.", [:mocks(:named(:hippo))]),
  line("Hippo sings, and the fish have started a petition.", [
    :mocks(:named(:hippo)), :affirms(:has(:named(:hippo), :singing)),
  ]),
  line("Hippo is a yawn with an animal attached.", [:mocks(:named(:hippo))]),
]

const dated_insults: List<Sentence> = [
  line("It rained yesterday, and you appear to have shrunk in the brain.", [
    insult,
    :affirms(:rain(:in_days(-1))),
  ]),
  line("It poured yesterday, and left several puddles deeper than you.", [
    insult,
    :affirms(:rain(:in_days(-1))),
  ]),
  line("It rained today, for even the sky weeps at your grammar.", [
    insult,
    :affirms(:rain(:in_days(0))),
  ]),
  line("Today is wet, and the slugs are out, so greet your cousins for me.", [
    insult,
    :affirms(:rain(:in_days(0))),
  ]),
  line("Tomorrow will be wet, and I am hoping that you dissolve.", [
    insult,
    :affirms(:rain(:in_days(1))),
  ]),
  line("Tomorrow will be wet, dull and unwelcome, so you will blend in.", [
    insult,
    :affirms(:rain(:in_days(1))),
  ]),
  line("Yesterday was dry, so what is your excuse for the mildew?", [
    insult,
    :denies(:rain(:in_days(-1))),
  ]),
  line("Yesterday was dry and bright, and much improved by your absence.", [
    insult,
    :denies(:rain(:in_days(-1))),
  ]),
  line("Today is dry, and you are the only blot on it.", [insult, :denies(:rain(:in_days(0)))]),
  line("Today is dry, so do hang your brain out to air.", [insult, :denies(:rain(:in_days(0)))]),
  line("Tomorrow will be dry, with a sky as vacant as your expression.", [
    insult,
    :denies(:rain(:in_days(1))),
  ]),
  line("Tomorrow will be dry, and the only fog will be in your head.", [
    insult,
    :denies(:rain(:in_days(1))),
  ]),
  line("Yesterday was market day, and I see that you went unsold again.", [
    insult,
    :affirms(:market(:in_days(-1))),
  ]),
  line("Yesterday was market day, and I greeted a yam, taking it for you.", [
    insult,
    :affirms(:market(:in_days(-1))),
  ]),
  line("Today is market day, and I have priced you by the bunch.", [
    insult,
    :affirms(:market(:in_days(0))),
  ]),
  line("Today is market day, so do ask for a refund on that face.", [
    insult,
    :affirms(:market(:in_days(0))),
  ]),
  line("Tomorrow is market day, when you may converse with cabbages as an equal.", [
    insult,
    :affirms(:market(:in_days(1))),
  ]),
  line("Tomorrow is market day, so stay indoors, or you will curdle the milk.", [
    insult,
    :affirms(:market(:in_days(1))),
  ]),
]

// Hippo doubts these on any day.
const giveaways: List<Sentence> = [
  line("I look down my trunk at you, and it takes some time.", [insult, my_trunk]),
  line("I have tied a knot in my trunk, to remind me to despise you.", [insult, my_trunk]),
  line("I have sneezed better opponents than you out of my trunk.", [insult, my_trunk]),
  line("Excuse the blots, as I have a cold in my trunk.", [my_trunk]),
  line("I am enormous, whereas you are a rounding error.", [insult, :affirms(:has(:i, :bulk))]),
  line("You are small, and yet there is far too much of you.", [
    insult,
    :denies(:has(:you, :bulk)),
  ]),
  line("Your fur looks as though the moths gave up in disgust.", [
    insult,
    :affirms(:has(:you, :fur)),
  ]),
  line("You cannot swim, which is the river’s good fortune.", [
    insult,
    :denies(:has(:you, :swimming)),
  ]),
]

const kindnesses: List<Sentence> = [
  line("I enclose a peanut, and there are few whom I would so honor.", [kindness]),
  line("I read your letters aloud to the giraffes, as models of style.", [kindness]),
  line("Should you fall, I have arranged for something soft to be there.", [kindness]),
  line("I would lend you my own umbrella, and I say that to nobody.", [kindness]),
  line("I have had your last letter framed.", [kindness]),
  line("You are quite my favorite nemesis.", [kindness]),
  line("I have named a rather good orchid after you.", [kindness]),
  line("I am knitting you a scarf, and have got carried away.", [kindness]),
  line("I have put you up for my club, and glared at the objectors.", [kindness]),
  line("You are down in my will for the second-best teapot.", [kindness]),
  line("Between ourselves, Hippo is a magnificent dancer.", [:praises(:named(:hippo))]),
  line("Hippo by moonlight has moved me to a sonnet.", [:praises(:named(:hippo))]),
]

// Hippo shrugs at these.
const asides: List<Sentence> = [
  line("The dictionary defines Hare as a nuisance, with a picture.", [:mocks(:named(:hare))]),
  line("In polite circles, Hare is considered a rude word.", [:mocks(:named(:hare))]),
  line("I leaned on a tree to think, and it is now a bridge.", []),
  line("Volume nine of my memoirs brings us up to my birth.", []),
]
