const mine = Week { draft: [0] }
const theirs = Week { draft: [1] }

fn second(count: u16) -> Moment { Moment.from_seconds(count) }

fn progress_with(week: Week, at: Moment?) -> Progress {
  var save = Progress {}
  save.weeks[:crocodile] = week
  if at is some(time) { save.set_time(:crocodile, time) }
  save
}

// A tab that has made `mine` of the week in this save.
fn moved_on(saved: Progress, now: Moment) -> Moves {
  var moves = Moves(), progress = progress_with(mine, none)
  moves.note(:crocodile, edit progress, saved, now)
  moves
}

test "the later move's week is kept, and the saved one's if they tie" {
  (at, kept) = each((u16(4), mine), (u16(5), theirs), (u16(6), theirs))
  moves = moved_on(Progress {}, second(5))
  expect moves.added_to(progress_with(theirs, second(at))).week(:crocodile) == kept
}

test "a move comes after the one that it was made on, whatever the clock says" (
  then: u16,
  now: u16,
) {
  saved = progress_with(theirs, second(then))
  expect moved_on(saved, second(now)).added_to(saved).week(:crocodile) == mine
}

test "a week with no time is replaced only if this tab has played over it" {
  moves = moved_on(progress_with(Week { draft: [2] }, second(1)), second(5))
  expect moves.added_to(progress_with(Week { draft: [2] }, none)).week(:crocodile) == mine
  expect moves.added_to(progress_with(theirs, none)).week(:crocodile) == theirs
}
