// What one tab has done, to add to a save that doesn't have it. Saving it may have failed, or
// another tab may have saved at the same moment.
import ../rules/week { Week }
import ./progress { Finding, Progress }
import ./tellings { Telling }

// The week that a tab's latest move left in a telling, and the time of that move. `replaced` has
// the saved weeks that the tab has played over.
data TimedWeek { week: Week, at: Moment, replaced: List<Week> }

pub type Moves { latest: Map<Telling, TimedWeek>, found: List<Finding> }

pub fn Moves.new() -> Moves { Moves { latest: Map(), found: [] } }

// Notes a move that has just been made in `progress`, and gives it its time there.
pub fn Moves.note(
  edit self,
  telling: Telling,
  edit progress: Progress,
  saved: Progress,
  now: Moment,
) {
  claim progress.weeks == old progress.weeks and progress.found == old progress.found
  claim @latest.get(telling) is some(latest) and latest.week == progress.week(telling)
  claim every other: Telling {
    other == telling or @latest.get(other) == (old @latest).get(other)
  }

  claim every finding in old @found { @found.has(finding) }
  claim every finding in progress.found { finding.telling != telling or @found.has(finding) }

  // It comes after the saved move, even if the clock has been put back.
  at = if saved.time_of(telling) is some(earlier) { max(now, earlier + 1ms) } else { now }
  progress.set_time(telling, at)
  edit own = @latest.get_or_insert(telling, TimedWeek { week: Week {}, at, replaced: [] })
  own.week = progress.week(telling)
  own.at = at
  if not own.replaced.has(saved.week(telling)) { own.replaced.push(saved.week(telling)) }
  add_new(edit @found, progress.found.filter(finding => finding.telling == telling))
}

// The save, with this tab's endings, and its week wherever no other tab has moved since.
pub fn Moves.added_to(self, saved: Progress) -> Progress {
  // No ending is lost or made up, and a tab changes no week that it hasn't moved in.
  claim every finding: Finding {
    result.found.has(finding) == (saved.found.has(finding) or @found.has(finding))
  }

  claim every telling: Telling {
    @latest.has(telling) or result.week(telling) == saved.week(telling)
  }

  // Where it has, the later move's week is the one that's kept.
  claim every telling, own in @latest {
    result.week(telling) == match saved.time_of(telling) {
      some(at) => if own.at > at { own.week } else { saved.week(telling) }
      none => if own.replaced.has(saved.week(telling)) { own.week } else { saved.week(telling) }
    }
  }

  var progress = copy saved
  for telling, own in @latest {
    if own.is_missing_from(saved, telling) {
      progress.weeks[telling] = own.week
      progress.set_time(telling, own.at)
    }
  }

  add_new(edit progress.found, @found)
  progress
}

// Damage, or an older version of the page, can leave a week with no time. That may be another tab's
// later one, so it's kept unless this tab has played over it.
fn TimedWeek.is_missing_from(self, saved: Progress, telling: Telling) -> Bool {
  if saved.time_of(telling) is some(at) { at < @at } else { @replaced.has(saved.week(telling)) }
}

fn add_new(edit found: List<Finding>, others: [Finding]) {
  claim every finding: Finding {
    found.has(finding) == ((old found).has(finding) or others.has(finding))
  }

  for finding in others {
    if not found.has(finding) { found.push(finding) }
  }
}
