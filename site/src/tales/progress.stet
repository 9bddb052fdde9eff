// Everything that's kept between visits.
import json { Json }
import ../rules/ending { Ending }
import ../rules/week { Week }
import ./tellings { Telling, numbered }
import ./weaverbird/numbers { Number, all_numbers, last_number }

pub data Finding { telling: Telling, ending: Ending, is_spotless: Bool }
pub Finding is Json

// `moved` has the time of each telling's latest move. It goes by the telling's address, since the
// search of a damaged save would take a name for the start of a week.
pub data Progress {
  weeks: Map<Telling, Week> = Map(),
  found: List<Finding> = [],
  moved: Map<Text, Moment> = Map(),
}

pub Progress is Json

pub fn Progress.time_of(self, telling: Telling) -> Moment? { @moved.get("{telling.address()}") }

pub fn Progress.set_time(edit self, telling: Telling, at: Moment) {
  @moved["{telling.address()}"] = at
}

pub fn Progress.week(self, telling: Telling) -> Week { @weeks.get(telling) else Week {} }

pub fn Progress.week_to_change(edit self, telling: Telling) -> edit Week {
  @weeks.get_or_insert(telling, Week {})
}

spec fn spares_other_weeks(before: Progress, after: Progress, telling: Telling) -> Bool {
  every other: Telling { other == telling or after.week(other) == before.week(other) }
}

// Whatever a move makes of one telling's week, every other week stays as it was.
pub proof fn weeks_are_apart(before: Progress, telling: Telling, week: Week) {
  spec after = with_week(before, telling, week)
  claim after.week(telling) == week and after.found == before.found
  claim spares_other_weeks(before, after, telling)
}

// This is only for the proof above. It stands for any move that the page makes on a week.
fn with_week(take progress: Progress, telling: Telling, take week: Week) -> Progress {
  progress.week_to_change(telling) = week
  progress
}

// Takes in a link's week, unless that would cost the player one. It finds no ending.
pub fn Progress.adopt(edit self, telling: Telling, take week: Week) -> Bool {
  claim result == ((old self).week(telling) == Week {})
  claim if result { @week(telling) == old week } else { identical(self, old self) }
  claim spares_other_weeks(old self, self, telling) and @found == old @found

  if @week(telling) != Week {} { return false }
  @weeks[telling] = week
  true
}

// An ending stays found, even if its day is taken back.
pub fn Progress.post(edit self, telling: Telling) {
  claim spares_other_weeks(old self, self, telling)
  claim every finding in old @found { @found.has(finding) }
  claim every finding in @found { finding.telling == telling or (old @found).has(finding) }

  // A link can end a week under a tab that still shows Post.
  claim if (old self).week(telling).replay(telling.tale()).ending() is not none {
    @found == old @found
  }

  edit week = @week_to_change(telling)
  was_over = week.replay(telling.tale()).ending() is not none
  week.post(telling.tale())
  if was_over { return }
  game = week.replay(telling.tale())
  ending = game.ending() else return
  finding = Finding { telling, ending, is_spotless: game.is_spotless() }
  if not @found.has(finding) { @found.push(finding) }
}

pub fn Progress.redo(edit self, telling: Telling) {
  claim spares_other_weeks(old self, self, telling)

  if @week(telling).can_redo(telling.tale()) { @post(telling) }
}

pub fn Progress.has_found(self, ending: Ending) -> Bool {
  @found.any(finding => finding.ending == ending)
}

pub type Result = unplayed | begun | won | spotless

pub fn Progress.best(self, telling: Telling) -> Result {
  wins = @found.filter(finding => finding.telling == telling and finding.ending == :tug_of_war)
  if wins.any(win => win.is_spotless) { return :spotless }
  if not wins.is_empty() { return :won }
  if @is_begun(telling) { :begun } else { :unplayed }
}

fn Progress.is_begun(self, telling: Telling) -> Bool {
  week = @week(telling)
  not (week.posted.is_empty() and week.draft.is_empty())
}

spec fn Progress.has_won(self, number: Number) -> Bool {
  any finding in @found {
    finding.telling == numbered(number) and finding.ending == :tug_of_war
  }
}

// How things stand with Weaverbird's tellings.
pub data Tally { won: Int, spotless: Int, begun: List<Number> }

// This goes through the findings once, where asking for each number's best would do so 999 times.
pub fn Progress.tally(self) -> Tally {
  claim result.won == all_numbers().count(number => @has_won(number))
  claim result.spotless == all_numbers().count(number => {
    @found.has(Finding { telling: numbered(number), ending: :tug_of_war, is_spotless: true })
  })

  claim result.begun
    == all_numbers().filter(number => not @has_won(number) and @is_begun(numbered(number)))

  won = tellings_of(@wins())
  spotless = tellings_of(@wins().filter(win => win.is_spotless))
  prove every number: Number { won.has(numbered(number)) == @has_won(number) }
  prove every telling: Telling {
    spotless.has(telling) == @found.has(Finding { telling, ending: :tug_of_war, is_spotless: true })
  }

  Tally {
    won: all_numbers().count(number => won.has(numbered(number))),
    spotless: all_numbers().count(number => spotless.has(numbered(number))),
    begun: all_numbers()
      .filter(number => not won.has(numbered(number)) and @is_begun(numbered(number))),
  }
}

fn Progress.wins(self) -> List<Finding> { @found.filter(finding => finding.ending == :tug_of_war) }

fn tellings_of(findings: [Finding]) -> Set<Telling> {
  Set.of(findings.map(finding => finding.telling))
}

// The telling that a win offers.
pub fn Progress.next_after(self, telling: Telling, todays: Number) -> Telling? {
  match telling {
    :grandmother => Telling.crocodile
    :crocodile => Telling.tortoise
    :tortoise => numbered(todays)
    :weaverbird(serial) => @next_not_won(serial.number).map(numbered)
  }
}

fn Progress.next_not_won(self, after: Number) -> Number? {
  claim if result is some(next) { next != after and not @has_won(next) }

  // It passes over only numbers that have been won.
  claim every other: Number {
    if other != after and not @has_won(other) {
      result is some(next) and (next - after + 999) % 999 <= (other - after + 999) % 999
    }
  }

  won = tellings_of(@wins())
  for later in after + 1..last_number + 1 {
    invariant every passed: Number {
      if after < passed < later { @has_won(passed) }
    }

    if not won.has(numbered(later)) { return later }
  }

  for earlier in 1..after {
    invariant every passed: Number {
      if passed < earlier { @has_won(passed) }
    }

    if not won.has(numbered(earlier)) { return earlier }
  }

  none
}
