import ../rules/week { KeptDay }
import ./notice { damage_notice }
import ./samples { samples, winning_week }
import ./tellings { numbered }

const monday_posted = `{"posted":[[0]]}`
const tea = `{"telling":"tortoise","ending":"tea","is_spotless":false}`

// The tellings whose weeks were kept, how many findings were, and what the player is told.
fn outcome(text: Str) -> (List<Telling>, Int, Text?) {
  salvage = Salvage.of(text)
  (salvage.progress.weeks.keys(), salvage.progress.found.size, damage_notice(salvage))
}

fn with_week(entry: Str) -> Text {
  "\{\"weeks\":[{entry},[\"grandmother\",{monday_posted}]],\"found\":[{tea}]}"
}

fn with_found(found: Str) -> Text {
  "\{\"found\":{found},\"weeks\":[[\"grandmother\",{monday_posted}]]}"
}

fn partly(lost: Str) -> Text? { "Part of your save couldn’t be read. Lost: {lost}" }

test "a save that could always be read has nothing to report" {
  text = each(
    "\{}",
    `{"weeks":null,"found":null,"later":1}`,
    with_week(`["crocodile",{"posted":[[999,0,0]],"draft":[1.0]}]`),
  )

  expect damage_notice(Salvage.of(text)) is none
  expect Salvage.of(text).rescued() == json.decode<Progress>(text)
}

test "a week that can't be read is named, if its name can be" {
  week = each(`{"posted":[[-1]]}`, `{"draft":["3"]}`, "null", "7")
  expect outcome(with_week("[\"crocodile\",{week}]"))
    == ([:grandmother], 1, partly("your week in “Your Place or Mine”."))
  entry = each(`["hyena",{}]`, "7", "[]", "null")
  expect outcome(with_week(entry)) == ([:grandmother], 1, partly("at least one telling’s week."))
}

test "a found ending that can't be read costs no other" {
  expect outcome(with_found("[{tea.replace("tea", "coffee")},{tea}]"))
    == (
      [:grandmother],
      1,
      partly("at least one ending that you had found in “Weather Permitting”."),
    )
  expect outcome(with_found("[7,{tea}]"))
    == ([:grandmother], 1, partly("at least one ending that you had found."))
  expect outcome(with_found("7"))
    == ([:grandmother], 0, partly("at least one ending that you had found."))
}

test "damage to what's kept for Redo leaves the week itself" {
  text = with_week(`["crocodile",{"posted":[[7]],"draft":[0],"kept":[{"sent":[-1]}]}]`)
  expect Salvage.of(text).progress.week(:crocodile) == Week { posted: [[7]], draft: [0] }
  expect damage_notice(Salvage.of(text))
    == partly("the days kept for Redo in “Your Place or Mine”.")
}

test "a loss in one of Weaverbird's names its number, whether or not the text is still JSON" {
  (week, ending) = each(
    (`{"posted":[[-1]]}`, ""),
    (`{"posted":[[1,,]]}`, " Only what could be made out has been kept."),
  )
  text =
    with_week("[{json.encode(numbered(8))},{week}],[{json.encode(numbered(9))},{monday_posted}]")
  expect Set.of(outcome(text).0) == Set.of([Telling.grandmother, numbered(9)])
  expect outcome(text).2 == partly("your week in “Weaverbird’s No. 8”.{ending}")
  expect outcome(with_week(`[{"weaverbird":"008-008"},{"kept":7}]`)).2
    == partly("the days kept for Redo in “Weaverbird’s No. 8”.")
  expect outcome(with_found(`[{"telling":{"weaverbird":"008-008"}}]`)).2
    == partly("at least one ending that you had found in “Weaverbird’s No. 8”.")
}

test "every loss is listed, once" {
  expect outcome(`{"weeks":[["crocodile",1],["tortoise",{}],["grandmother",1]],"found":[1,2]}`).2
    == partly(
      "your week in “Your Place or Mine”; your week in “A Length of Rope”; at least one ending that you had found."
    )
}

test "text that's no longer JSON is searched, however it's spaced" {
  text = json.pretty(with_week(`["crocodile",{"draft":[12345]}]`)).replace("12345", "1,,2")
  expect outcome(text)
    == (
      [:grandmother],
      1,
      partly("your week in “Your Place or Mine”. Only what could be made out has been kept."),
    )
}

test "if nothing can be read, that's what is said" {
  all_lost = "Your save couldn’t be read, so everything starts afresh."
  text = each("not a save", "", "null", "[]", "\{")
  expect Salvage.of(text).rescued() is none and damage_notice(Salvage.of(text)) == all_lost
  expect damage_notice(Salvage.of(`{"weeks":[["crocodile",{"posted":[[-1]]}]]}`))
    == "{all_lost} Lost: your week in “Your Place or Mine”."
}

fn full_save() -> Progress {
  kept: List<KeptDay> = [KeptDay { sent: [1], next_draft: [2] }]
  Progress {
    weeks: Map.of(samples, telling => (telling, Week { ..winning_week(telling), kept })),
    found: samples.map(telling => Finding { telling, ending: :tea, is_spotless: false }),
  }
}

test "damage to the times of the moves costs no week or ending, and none is said to be lost" {
  var timed = full_save()
  for telling in samples { timed.set_time(telling, Moment.epoch()) }
  salvage = Salvage.of(json.encode(timed).replace("1970", each("x", "\"", "}")))
  expect salvage.progress == full_save()
    and salvage.losses.keys().all(loss => loss == :undiscovered)
}

test "a spaced-out save with a stray comma loses none of Weaverbird's" {
  expect Salvage.of(",{json.pretty(json.encode(full_save()))}").progress == full_save()
}

// A text with `slip` in place of what stood at `start..end`.
data Spoiled { start: Int, end: Int, text: Text }

fn spoil(text: Str, start: Int, end: Int, slip: Str) -> Spoiled {
  Spoiled { start, end, text: "{text[..start]}{slip}{text[end..]}" }
}

const slips: List<Text> = ["", "0", "1", "-", "x", ",", ":", "\"", "[", "]", "\{", "}"]

// The save with this slip before each character, and then in its place.
fn with_slip_anywhere(whole: Progress, slip: Str) -> List<Spoiled> {
  text = json.encode(whole)
  List
    .filled_by(text.size, at => [spoil(text, at, at, slip), spoil(text, at, at + 1, slip)])
    .flat_map(both => both)
}

fn cut_short_anywhere(whole: Progress) -> List<Spoiled> {
  text = json.encode(whole)
  List.filled_by(text.size, at => spoil(text, at, text.size, ""))
}

// Expects every week and finding to be kept, unless its own text was spoiled.
fn expect_rest_kept(whole: Progress, spoiled: Spoiled) {
  text = json.encode(whole)

  // A slip in the name of a field leaves a save that can be read whole, without that field.
  if json.try_decode<Progress>(spoiled.text) is not none and is_in_a_name(text, spoiled) { return }
  kept = Salvage.of(spoiled.text).progress
  for telling, week in whole.weeks {
    if is_clear(text, json.encode((telling, week)), spoiled) { expect kept.week(telling) == week }
  }

  for finding in whole.found {
    if is_clear(text, json.encode(finding), spoiled) { expect kept.found.has(finding) }
  }
}

fn is_clear(text: Str, part: Str, spoiled: Spoiled) -> Bool {
  at = text.find_bytes(part) else panic("it's part of the save")
  spoiled.end <= at or at + part.size <= spoiled.start
}

fn is_in_a_name(text: Str, spoiled: Spoiled) -> Bool {
  not is_clear(text, `"weeks"`, spoiled) or not is_clear(text, `"found"`, spoiled)
}

test "a slip at any place in a save costs only the part that it's in" {
  set_time_limit(2m)
  whole = full_save()
  slip = slips[each(0..slips.size)]
  for spoiled in with_slip_anywhere(whole, slip) { expect_rest_kept(whole, spoiled) }
}

test "a save that's cut short keeps all that came before the cut" {
  whole = full_save()
  for spoiled in cut_short_anywhere(whole) {
    expect_rest_kept(whole, spoiled)
    expect damage_notice(Salvage.of(spoiled.text)) is not none
  }
}

// Each week differs from the others in what's posted, and in what's pasted.
fn save_in_play() -> Progress {
  var save = full_save()
  for i, telling in samples { save.week_to_change(telling).draft = [20 + i, 3] }
  save
}

// Whatever was spoiled, what's said about Redo is true. If it was only what's kept, the week stays.
fn expect_redo_apart(whole: Progress, spoiled: Spoiled) {
  text = json.encode(whole)
  salvage = Salvage.of(spoiled.text)
  for telling, week in whole.weeks {
    entry = json.encode((telling, week))
    at = text.find_bytes(entry) else panic("it's part of the save")
    kept_at = at + (entry.find_bytes(`"kept"`) else panic("it's part of the week"))
    opened = salvage.progress.week(telling)
    is_said = salvage.losses.has(:kept_days(telling))
    if is_said { expect opened == Week { ..week, kept: [] } }
    if kept_at <= spoiled.start < at + entry.size {
      expect opened.posted == week.posted and opened.draft == week.draft
      expect not salvage.losses.has(:week(telling))

      // A field with an unknown name is skipped without a notice.
      is_in_name = spoiled.start < kept_at + `"kept"`.size
      expect is_said or is_in_name or not opened.kept.is_empty()
    }
  }
}

test "no slip in what's kept for Redo costs its week, and no other loss passes for Redo's" {
  set_time_limit(2m)
  whole = save_in_play()
  slip = slips[each(0..slips.size)]
  for spoiled in with_slip_anywhere(whole, slip) { expect_redo_apart(whole, spoiled) }
}

test "a save that's cut short in what's kept for Redo keeps that week" {
  whole = save_in_play()
  for spoiled in cut_short_anywhere(whole) { expect_redo_apart(whole, spoiled) }
}
