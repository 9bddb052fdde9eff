// The tellings, weeks and saves that many tests start from.
import json
import ../rules/playing { posted_days }
import ../rules/week { Week }
import ./progress { Finding, Progress }
import ./tellings { Telling, handwritten, numbered }
import ./weaverbird/weaver { play_solution }

// What the browser holds after winning each telling. A save has only the numbers of its clippings,
// so an edit that renumbers these would spoil the weeks that people have saved.
const saved_wins = """
  \{"weeks": [
    ["grandmother", \{"posted": [[4, 6, 0, 2], [13, 14, 16, 8, 11], [9]], "draft": []}],
    ["crocodile", \{"posted": [[7, 0, 3], [12, 13, 15, 1, 10], [14, 25, 18, 8, 20], [23]], "draft": []}],
    ["tortoise", \{"posted": [[4, 0], [12, 13, 8], [6, 2, 3, 17], [28, 7, 9, 24], [20, 21, 37, 25]], "draft": []}]
  ], "found": []}
  """

pub fn winning_week(telling: Telling) -> Week {
  if telling is :weaverbird(_) {
    game = play_solution(telling.tale()) else panic("the last hint can't be played")
    return Week { posted: posted_days(game) }
  }

  progress = json.decode<Progress>(saved_wins) catch e { panic("the saved wins don't load: {e}") }
  progress.week(telling)
}

// One of each kind of telling. A slip in a digit of any of these numbers could make another of
// them.
pub const samples: List<Telling> = handwritten + [numbered(18), numbered(8), numbered(1)]

pub fn spotless_win(telling: Telling) -> Finding {
  Finding { telling, ending: :tug_of_war, is_spotless: true }
}

pub fn progress_of(weeks: [(Telling, Week)], take found: List<Finding> = []) -> Progress {
  Progress { weeks: Map.of(weeks, entry => entry), found }
}

// The text of a save that has these weeks and endings.
pub fn save_of(weeks: [(Telling, Week)], take found: List<Finding> = []) -> Text {
  json.encode(progress_of(weeks, found))
}
