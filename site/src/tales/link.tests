import ../rules/game { Game }
import ../rules/mailbag { clippings_per_letter }
import ../rules/playing { Move, play_out, posted_days, week_after }
import ../rules/week { KeptDay }
import ../rules/world { Giant, monday }
import ./samples { samples, winning_week }
import ./tellings { handwritten, numbered }
import ./weaverbird/numbers { all_numbers }

const wednesday = Week { posted: [[4, 6, 0, 2], [13, 14, 16, 8, 11]], draft: [9] }

// These were worked out without this code. People have such links, so they must never change.
test "the first links that were published still give their weeks" {
  (telling, week, code) = each(
    (Telling.grandmother, wednesday, "04060002ff0d0e10080bff0907ff8300z"),
    (Telling.crocodile, Week {}, "058d81dcz"),
    (
      Telling.tortoise,
      winning_week(:tortoise),
      "0400ff0c0d08ff06020311ff1c070918ff14152519ffc640e053z",
    ),
    (numbered(2), Week { posted: [[], [], [], []] }, "ffffffffe70a08e2z"),
    (numbered(8), winning_week(numbered(8)), "01ff070c0bff0d04060913ff1f10ff857b3984z"),
  )

  expect code_for(telling, week) == code and week_in(telling, code) == week
}

test "after any moves, a link gives the same week, without what's kept" (
  telling: Telling,
  moves: [Move; 40],
) {
  week = week_after(telling.tale(), moves)
  code = code_for(telling, week)
  expect week_in(telling, code) == Week { posted: week.posted, draft: week.draft }
  expect code.size <= 120 and code.bytes.all(c => c is '0'..='9' | 'a'..='z')
}

test "a link from a damaged save has just the moves that the desk shows" {
  damaged = Week {
    posted: [[0, 0, 999, 255, 9, 4]],
    draft: [4, 2],
    kept: [KeptDay { sent: [1], next_draft: [] }],
  }

  expect week_in(:grandmother, code_for(:grandmother, damaged))
    == Week { posted: [[0, 4]], draft: [2] }
}

test "a link that's cut short, added to, altered or moved to another telling is refused" {
  telling = samples[each(0..samples.size)]
  code = code_for(telling, winning_week(telling))
  for at in 0..code.size {
    expect week_in(telling, code[..at]) is none and week_in(telling, code[at + 1..]) is none
    for slip in ["", "0", "f", "A", "z", "é", "ff"] {
      altered = "{code[..at]}{slip}{code[at + 1..]}"
      expect altered == code or week_in(telling, altered) is none
    }
  }

  expect week_in(telling, code + "z") is none and week_in(telling, code + code) is none

  // An empty Monday could be played in any of them.
  empty_monday = code_for(telling, Week { posted: [[]] })
  expect samples.filter(other => week_in(other, empty_monday) is not none) == [telling]
}

// In Grandmother's telling, Sunday's clippings are 0 to 3 for Hippo and 4 to 7 for Elephant.
test "a well-formed link is refused if its week couldn't have been played" {
  week = each(
    Week { draft: [254] },
    Week { draft: [8] },
    Week { draft: [0, 0] },
    Week { draft: [0, 1, 2, 3] },
    Week { posted: [[0]], draft: [0] },
    Week { posted: [[8], []] },
    Week { posted: [[], [], []], draft: [0] },
    Week { posted: [[], [], [], []] },
  )

  expect week_in(:grandmother, write(:grandmother, week)) is none
}

// Makes each move as a player would have to, and stops at the first that can't be made.
fn can_be_played(telling: Telling, week: Week) -> Bool {
  var game = Game(telling.tale())
  for day, ids in week.posted + [week.draft] {
    for id in ids {
      if game.ending() is not none { return false }
      game.paste(id) catch _ { return false }
    }

    if day < week.posted.size {
      if game.ending() is not none { return false }
      game.post()
    }
  }

  true
}

test "a forged link is taken just when a player could have made its moves" (
  telling: Telling,
  seed: u32,
  slips: [(u8, u8); 20],
) {
  game = play_out(telling.tale(), seed)
  played = posted_days(game) + [[]]
  for (day, id) in slips {
    var days = copy played
    days[Int(day) % days.size].push(Int(id) % (game.mail.clippings.size + 1))
    week = Week { posted: days[..days.size - 1], draft: days[days.size - 1] }
    expect week_in(telling, write(telling, week))
      == if can_be_played(telling, week) { some(week) } else { none }
  }
}

test "in every telling, each clipping's number fits a byte, and the fullest week fits a link" {
  set_time_limit(2m)
  for telling in handwritten + all_numbers().map(numbered) {
    tale = telling.tale()
    news = (tale.elephant.news + tale.hippo.news).flat_map(sentences => sentences)
    days = tale.almanac.last_day - monday
    pastes_a_day = Giant.all.size * clippings_per_letter

    // A sentence gets at most a correction, and an answer for each thing that it proposes.
    most_proposed = news.map(it => it.says.count(said => said is :proposes(_))).max() else 0
    expect news.size + days * pastes_a_day * (1 + max(most_proposed, 1)) <= day_break
    fullest = Week { posted: List.filled(days, List.filled(pastes_a_day, Size(254))) }
    expect write(telling, fullest).size <= 120
  }
}
