import codec
import sha256
import ../rules/playing { play_out }
import ./samples { samples, winning_week }
import ./tellings { handwritten, numbered }

test "a week that was saved as a win is still a spotless win" {
  telling = each(Telling.grandmother, Telling.crocodile, Telling.tortoise)
  game = winning_week(telling).replay(telling.tale())
  expect game.ending() == some(:tug_of_war) and game.is_spotless()
}

// Sums up the sentence behind every number, and the ending, in a hundred weeks.
fn numbering(telling: Telling) -> Text {
  var hash = sha256.Sha256()
  for seed in 0..100 {
    game = play_out(telling.tale(), u32(seed))
    for clipping in game.mail.clippings { hash.add(clipping.sentence.text) }
    hash.add(game.ending()?.name else panic("it was played out"))
  }

  codec.hex(hash.digest()[..4])
}

// Adding, removing or moving a sentence fails this, and so does a rule that changes an answer. Any
// of those alters the weeks that people have saved, so new letters belong in new tellings.
test "a saved number still stands for the same sentence" {
  expect handwritten.map(numbering) == ["7fd6db98", "2a42d134", "ba90c5e3"]
}

fn play(edit progress: Progress, telling: Telling, days: [List<Size>]) {
  for ids in days {
    for id in ids { progress.week_to_change(telling).snip(telling.tale(), id) }
    progress.post(telling)
  }
}

test "an ending is found on the day that it comes, once, and only for its own telling" {
  days = winning_week(:crocodile).posted
  var progress = Progress {}
  play(edit progress, :crocodile, days[..3])
  expect progress.found == [] and progress.best(:crocodile) == :begun
  play(edit progress, :crocodile, days[3..])
  progress.week_to_change(:crocodile).take_back(Telling.crocodile.tale())
  progress.post(:crocodile)
  expect progress.found == [Finding { telling: :crocodile, ending: :tug_of_war, is_spotless: true }]
  expect handwritten.map(telling => progress.best(telling)) == [:unplayed, :spotless, :unplayed]
}

test "Redo does nothing once the letters differ, as when another tab has cut one" {
  var progress = Progress {}
  play(edit progress, :grandmother, [[0]])
  progress.week_to_change(:grandmother).take_back(Telling.grandmother.tale())
  progress.week_to_change(:grandmother).put_back(0)
  before = copy progress
  progress.redo(:grandmother)
  expect progress == before and progress.best(:grandmother) == :unplayed
}

test "a spotless week that isn't a win earns no stamp" {
  var progress = Progress {}
  play(edit progress, :grandmother, [[], [], []])
  expect progress.has_found(:forgotten) and not progress.has_found(:tug_of_war)
  expect progress.best(:grandmother) == :begun
}

test "whatever numbers a save holds, it loads, and can be played on" (
  telling: Telling,
  days: List<List<u8>>,
  stray: Size,
) {
  posted = days.map(ids => ids.map(id => Size(id % 48)) + [stray])
  var progress = Progress {}
  progress.weeks[telling] = Week { posted, draft: [stray, 0, 0, 1, 2, 3] }
  expect json.decode<Progress>(json.encode(progress)) == progress
  progress.post(telling)
  week = progress.week(telling)
  game = week.replay(telling.tale())
  expect game.today <= telling.tale().almanac.last_day and week.draft == []
  expect week.posted.flat_map(ids => ids)
    == game.deliveries.map(delivery => delivery.paste.clipping)
}

fn with_wins(numbers: [Number]) -> Progress {
  Progress {
    found: numbers.map(number => Finding {
      telling: numbered(number),
      ending: :tug_of_war,
      is_spotless: false,
    }),
  }
}

test "a win offers the next number not yet won, going round, if there is one" {
  expect with_wins([5, 6, 7]).next_after(numbered(5), 60) == numbered(8)
  expect with_wins([998, 999, 1]).next_after(numbered(998), 60) == numbered(2)
  expect with_wins(all_numbers().filter(it => it != 4)).next_after(numbered(5), 60) == numbered(4)
  expect with_wins(all_numbers()).next_after(numbered(5), 60) is none
  expect with_wins(all_numbers()).next_after(:tortoise, 60) == numbered(60)
}

test "the tally agrees with each number's own stamp" (
  endings: List<(u8, Ending, Bool)>,
  begun: List<u8>,
) {
  progress = Progress {
    weeks: Map.of(begun, pick => (samples[Int(pick) % samples.size], Week { draft: [0] })),
    found: endings.map(((pick, ending, is_spotless)) => {
      Finding { telling: samples[Int(pick) % samples.size], ending, is_spotless }
    }),
  }

  expect progress.tally() == Tally {
    won: all_numbers().count(it => progress.best(numbered(it)) is :won | :spotless),
    spotless: all_numbers().count(it => progress.best(numbered(it)) == :spotless),
    begun: all_numbers().filter(it => progress.best(numbered(it)) == :begun),
  }
}
