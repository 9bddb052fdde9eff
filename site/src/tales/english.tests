// A second opinion on what a sentence means, worked out from its English alone.
//
// The game never reads English, since each meaning is written by hand beside its text. This reader
// shares no code with wording.stet or pointers.stet, so that one slip can't change both opinions.
import ../rules/sentence { Offer, Statement, Subject, Who }
import ../rules/world { Feature }

// A word that could give Hare away, or turn a sentence round, that's in no phrase listed here. Add
// the phrase, with what a player would take it to mean.
pub data Unexplained { word: Text, text: Text }

pub fn meaning_of(text: Str) -> Set<Statement> {
  var scan = Scan(text)
  says = about_features(edit scan) + about_offers(edit scan) + tone(edit scan)
  for phrase in harmless { _ = scan.finds(phrase) }
  for at, word in scan.words {
    if is_loaded(word) and not scan.is_read[at] { fail Unexplained { word, text } }
  }

  Set.of(says)
}

fn is_loaded(word: Str) -> Bool {
  stems = ["trunk", "ear", "fur", "swim", "swam", "sing", "weigh", "rain", "pour", "market", "day"]
  stems.any(stem => word.starts_with(stem))
    or ["enormous", "huge", "big", "small", "little", "tiny", "wet", "dry"].has(word)
    or ["tonight", "week", "next", "place", "no", "not", "never", "cannot"].has(word)
    or word.ends_with("n't")
}

// These have a loaded word, and state nothing by it.
const harmless: List<Text> = ["tree trunks", "no peeking", "why not", "no good", "not what it was"]

type Scan { words: List<Text>, is_read: List<Bool> }

fn Scan.new(text: Str) -> Scan {
  var plain = text.lower_ascii().replace("’", "'").replace("can't", "cannot").replace("'m", " am")
  for mark in [",", ".", "?", "!"] { plain = plain.replace(mark, "") }
  words: List<Text> = plain.words().list().map(word => Text(word))
  Scan { is_read: List.filled(words.size, false), words }
}

// Marks the phrase as read. One that's wholly inside a phrase already read doesn't count, so
// "tomorrow" isn't found again in "the day after tomorrow".
fn Scan.finds(edit self, phrase: Str) -> Bool {
  wanted = phrase.words().list()
  for start in 0..=@words.size - wanted.size {
    end = start + wanted.size
    if @words[start..end].join(" ") != phrase or not @is_read[start..end].has(false) { continue }
    @is_read[start..end].fill(true)
    return true
  }

  false
}

fn stating(subject: Subject, is_so: Bool) -> Statement {
  if is_so { :affirms(subject) } else { :denies(subject) }
}

table Person | who: Who          | owns: Str    | have: Str | be: Str {
  i          | :i                | "my"         | "have"    | "am"
  you        | :you              | "your"       | "have"    | "are"
  hare       | :named(:hare)     | "hare's"     | "has"     | "is"
  elephant   | :named(:elephant) | "elephant's" | "has"     | "is"
  hippo      | :named(:hippo)    | "hippo's"    | "has"     | "is"
}

fn plain_descriptions(person: Person) -> List<(Text, Feature, Bool)> {
  (name, have, be) = (person.name, person.have, person.be)
  [
    ("{person.owns} trunk", :trunk, true),
    ("{name} {have} a trunk", :trunk, true),
    ("{name} {have} no trunk", :trunk, false),
    ("{name} {have} big ears", :big_ears, true),
    ("{name} {have} tiny ears", :big_ears, false),
    ("{name} {be} enormous", :bulk, true),
    ("{name} {be} small", :bulk, false),
    ("{person.owns} fur", :fur, true),
    ("{name} {have} fur", :fur, true),
    ("{name} {have} no fur", :fur, false),
    ("{name} can swim", :swimming, true),
    ("{name} cannot swim", :swimming, false),
    ("{name} can sing", :singing, true),
    ("{name} cannot sing", :singing, false),
  ]
}

const idioms: List<(Text, Statement)> = [
  ("you haven't even got a trunk", :denies(:has(:you, :trunk))),
  ("elephant is just a windbag with a trunk", :affirms(:has(:named(:elephant), :trunk))),
  ("you're all ears", :affirms(:has(:you, :big_ears))),
  ("long ears of yours", :affirms(:has(:you, :big_ears))),
  ("your ears for a tent", :affirms(:has(:you, :big_ears))),
  ("i weigh more than", :affirms(:has(:i, :bulk))),
  ("you little", :denies(:has(:you, :bulk))),
  ("you tiny", :denies(:has(:you, :bulk))),
  ("fur on you", :affirms(:has(:you, :fur))),
  ("i could swim", :affirms(:has(:i, :swimming))),
  ("i swam out of my trunks", :affirms(:has(:i, :swimming))),
  ("had my swim", :affirms(:has(:i, :swimming))),
  ("you swim like a stone", :denies(:has(:you, :swimming))),
  ("hippo sings", :affirms(:has(:named(:hippo), :singing))),
]

fn about_features(edit scan: Scan) -> List<Statement> {
  var says = List<Statement>()
  for (phrase, statement) in idioms {
    if scan.finds(phrase) { says.push(statement) }
  }

  for person in Person.all {
    for (phrase, feature, is_so) in plain_descriptions(person) {
      if scan.finds(phrase) { says.push(stating(:has(person.who, feature), is_so)) }
    }
  }

  says
}

const offers: List<(Text, Offer)> = [
  ("yesterday", :day(:in_days(-1))),
  ("today", :day(:in_days(0))),
  ("today's", :day(:in_days(0))),
  ("the day after tomorrow", :day(:in_days(2))),
  ("tomorrow", :day(:in_days(1))),
  ("tomorrow's", :day(:in_days(1))),
  ("in three days", :day(:in_days(3))),
  ("in four days", :day(:in_days(4))),
  ("in five days", :day(:in_days(5))),
  ("sunday", :day(:on(0))),
  ("monday", :day(:on(1))),
  ("tuesday", :day(:on(2))),
  ("wednesday", :day(:on(3))),
  ("thursday", :day(:on(4))),
  ("friday", :day(:on(5))),
  ("saturday", :day(:on(6))),
  ("dawn", :hour(:dawn)),
  ("dawn's", :hour(:dawn)),
  ("noon", :hour(:noon)),
  ("noon's", :hour(:noon)),
  ("dusk", :hour(:dusk)),
  ("here", :rope(:home_of(:i))),
  ("my place", :rope(:home_of(:i))),
  ("your place", :rope(:home_of(:you))),
  ("the baobab", :rope(:at(:baobab))),
  ("the anthill", :rope(:at(:anthill))),
  ("the anthill's", :rope(:at(:anthill))),
  ("the ford", :rope(:at(:ford))),
  ("the wallow", :rope(:at(:wallow))),
]

fn about_offers(edit scan: Scan) -> List<Statement> {
  var says = List<Statement>()
  for (phrase, offer) in offers {
    if scan.finds(phrase) { says.push(said_of(edit scan, offer)) }
  }

  says
}

// To name a day, an hour or a rope is to propose it, unless something else is said of it.
fn said_of(edit scan: Scan, offer: Offer) -> Statement {
  if offer is :day(when) {
    if scan.finds("not market day") { return :denies(:market(when)) }
    if scan.finds("market day") { return :affirms(:market(when)) }
    if scan.finds("dry day") or scan.finds("dry") { return :denies(:rain(when)) }
    for phrase in ["wet day", "wet", "it rained", "it poured"] {
      if scan.finds(phrase) { return :affirms(:rain(when)) }
    }
  }

  for person in Person.all {
    subject = Subject.can_come(person.who, offer)
    if scan.finds("{person.name} can come") { return :affirms(subject) }
    if scan.finds("{person.name} cannot come") { return :denies(subject) }
    if scan.finds("{person.name} {person.be} not going near") { return :denies(subject) }
  }

  :proposes(offer)
}

const rude_phrases: List<Text> = [
  "foolish", "could lift you", "must be ornamental", "more fight than you", "manners are worse",
  "no sense", "too dim", "drag you through the mud", "beat you", "squirt", "brighter than you",
  "dreary", "think like one", "blocked drain", "would not give a turnip for you", "tsetse fly",
  "better prospects than yours", "lump like you", "dropped melon", "windbag with a trunk on",
  "you've had a wash", "pest", "more wit than you", "scared me more than you", "bath mat",
  "you are a drip", "buy yourself some manners", "cannot sing a note", "barrel with feet",
  "makes the hyenas laugh", "whenever i blow", "someone who matters", "dry as your conversation",
  "i blame you", "bored by experts", "than sense", "more fun than you", "use your ears", "coward",
  "nobody would buy you", "trunk to pull with", "couldn't pull a muscle", "sorry family",
  "not worth it", "harder than you", "too poor to see your face", "too idle", "other vermin",
  "as shallow as you", "riffraff", "intellectual superiors", "your smell", "grubby", "hovel",
  "passes for your courage", "other rubbish", "count so high", "put me off", "ignoring you",
  "more stimulating", "footnote", "miscellaneous", "my rhubarb", "deck chair", "nincompoop",
  "lower the tone", "misprints", "ever have an idea", "more backbone", "even the vultures",
  "a weed", "that you leave", "your spelling", "mistaken for you", "anybody evolve",
  "nothing else to recommend", "hear any good of you", "sofa", "landslide", "petition",
  "a yawn with", "shrunk in the brain", "deeper than you", "your grammar", "slugs are out",
  "you dissolve", "dull and unwelcome", "mildew", "your absence", "only blot", "hang your brain",
  "vacant", "fog will be in your head", "unsold", "taking it for you", "by the bunch", "refund",
  "cabbages", "curdle", "look down", "despise", "better opponents", "rounding error",
  "too much of you", "in disgust", "river's good fortune", "nuisance", "rude word",
  "beauty sleep's doing nothing", "mop the bank", "bad light", "soggy biscuit", "as thick as you",
  "you crumb", "pond life", "limp lettuce", "follow the flies", "stopped knocking", "sweep you up",
  "grow a spine", "too soon to be looking", "beats seeing you", "tougher things", "staring match",
  "coughed up", "gran could take you", "off to sleep", "if brains were", "leeches", "you smell",
  "knitted canoe", "bland", "more in them than you", "bits left over", "come third",
  "picture to a toad", "ducks in a sack", "nowhere to put it", "clear run between",
  "trodden on a goose", "slept in", "bore the stripes", "cleverest bit", "wrong end", "crawled out",
  "lost a fight", "every drop got you", "gob", "with soap", "smarter than you", "washout",
  "being frightened", "avoiding you", "as cracked as you", "dishrags", "wooden head", "prune",
  "laughing at you", "bruised onion", "personality", "junk stall", "bag for your head",
  "sick of you", "all of them rude", "got a joke", "speck", "old cheese", "heard enough",
  "stick your nose", "turn out like", "a boil",
]

const kind_phrases: List<Text> = [
  "dear mother", "charming letter", "miss you", "marula jam", "lovely to hear", "got pluck",
  "not so bad", "saved you half", "enclose a bun", "fine eyes", "faithful correspondent",
  "sweet old thing", "easy to talk to", "good heart", "my dear", "loveliest smile",
  "never forget a friend", "sweetheart", "soft spot", "best pen pal", "don't catch cold",
  "warm a cushion", "better with a friend", "proud to hold", "good china", "you brighten",
  "perfect host", "longing to see", "deserve a rest", "letter framed", "my favorite",
  "orchid after you", "knitting you", "for my club", "in my will", "magnificent dancer", "sonnet",
  "petal", "ducky", "poppet", "treasure", "lovey", "a hug", "keep it so nice", "your favorite",
  "lambkin", "some lilies", "i like you", "i'll sit on them", "baby after you", "go all pink",
  "worry about you", "scrubs up lovely", "real gent", "so honor", "models of style",
  "something soft", "my own umbrella", "other valuables", "good egg", "as nice as you",
  "extra plate",
]

// A remark is aimed at whoever it names, or else at its reader.
fn tone(edit scan: Scan) -> List<Statement> {
  named = Person.all.first_where(person => person.who is :named(_) and scan.words.has(person.name))
  target = (named else Person.you).who
  var says = List<Statement>()
  for phrase in rude_phrases {
    if scan.finds(phrase) { says.push(:mocks(target)) }
  }

  for phrase in kind_phrases {
    if scan.finds(phrase) { says.push(:praises(target)) }
  }

  says
}

expect meaning_of("Hippo is a coward.") == Set.of([Statement.mocks(:named(:hippo))])
expect meaning_of("Sleep well, my dear.") == Set.of([Statement.praises(:you)])
expect meaning_of("You are not foolish.") fails Unexplained { word: "not", .. }

expect meaning_of("Mind my trunk, the day after tomorrow.")
  == Set.of([Statement.affirms(:has(:i, :trunk)), :proposes(:day(:in_days(2)))])

expect meaning_of("Is anybody there?").size == 0
expect meaning_of("What a trunk!") fails Unexplained { word: "trunk", .. }
expect meaning_of("I won’t be here.") fails Unexplained { word: "won't", .. }
