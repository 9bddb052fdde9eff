// The last page of the story, which also tells the player why it ended as it did.
import ../rules/ending { Ending }
import ../rules/game { Game }
import ../rules/plan { Outing }
import ../rules/reader { Reader, full_temper }
import ../rules/wording
import ../rules/world { Day, Giant, day_name }

pub table story(ending: Ending) -> Str {
  :tug_of_war => "They pulled until the ground shook, on either side of a thicket, and neither gained an inch. Hare sat in the middle and did nothing at all. To this day, both giants step aside when a hare comes down the path."
  :friends    => "But somebody was not quite cross enough, and wandered along the rope to say good day. They got talking. They found that they had been writing each other the most interesting letters. They have been inseparable ever since, and Hare still carries their mail."
  :tea        => "Both giants grew so fond of their pen pal that they came calling with cake, and met on the doorstep. Each knew the other’s best lines by heart. They take tea together every week now, and Hare pours."
  :moon       => "With nobody else on the far end, Hare had to take the rope. There was one tug. Look up on a clear night, and you can see where Hare landed."
  :unmasked   => "A toenail went under the corner of a sentence, and up it came. By breakfast the giants had compared letters. And that is why hares have run in zigzags ever since."
  :forgotten  => "The last day came and went, and the ropes lay in the grass. The giants forgot the whole affair, which for an elephant is saying something."
}

// What happened, in the terms of the game.
pub fn reason(game: Game, ending: Ending) -> Text {
  match ending {
    :tug_of_war => meeting(game)
    :friends => "{meeting(game)} {about_each(game, reader => short_of_cross(reader))}"
    :tea => "You sent both giants more kindness than they could bear."
    :moon | :forgotten => about_each(game, reader => whereabouts(game, reader))
    :unmasked => about_each(game, reader => last_straw(reader, game.tale.patience))
  }
}

fn about_each(game: Game, describe: fn(Reader) -> Text?) -> Text {
  Giant.all.filter_map(giant => describe(game.reader(giant))).join(" ")
}

fn trip(outing: Outing, today: Int) -> Text {
  "{outing.rope.title} at {outing.hour.name} on {day_name(today)}"
}

fn meeting(game: Game) -> Text {
  outing = game.elephant.plan.outing(game.today) else panic("the giants met without an outing")
  "Both giants came to {trip(outing, game.today)}."
}

fn short_of_cross(reader: Reader) -> Text? {
  if reader.is_cross() { return none }
  missing = (full_temper - reader.temper).with_noun("insult", "insults")
  "{reader.giant.title} was {missing} short of pulling."
}

fn whereabouts(game: Game, reader: Reader) -> Text? {
  name = reader.giant.title
  if reader.plan.outing(game.today) is some(outing) {
    return "{name} came to {trip(outing, game.today)}."
  }

  var missing = List<Text>(), reasons = List<Text>()
  if reader.plan.day is none {
    match last_agreed_day(game, reader.giant) {
      some(day) =>
        reasons.push("had forgotten about {day_name(day)}, which came before the rest was settled")
      none => missing.push("day")
    }
  }

  if reader.plan.hour is none { missing.push("hour") }
  if reader.plan.rope is none { missing.push("rope") }
  if not missing.is_empty() { reasons.push("had agreed to no {missing.join(" and no ")}") }
  if reasons.is_empty() and reader.plan.day is some(day) {
    return "{name} was not coming until {day_name(day)}."
  }

  "{name} {reasons.join(", and ")}."
}

// A forgotten day is no longer in the giant's plan, so this looks through its letters.
fn last_agreed_day(game: Game, giant: Giant) -> Day? {
  for delivery in reverse game.deliveries {
    if delivery.paste.to != giant { continue }
    for verdict in reverse delivery.reaction.verdicts {
      if verdict.answer == :agreed and verdict.term is :day(day) { return day }
    }
  }

  none
}

fn last_straw(reader: Reader, patience: Int) -> Text? {
  if reader.suspicion() < patience { return none }
  truths = reader.doubts.map(wording.of_truth)
  "{reader.giant.title} knew perfectly well that {Set.of(truths).keys().join(", and that ")}."
}
