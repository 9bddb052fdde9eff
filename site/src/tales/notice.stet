// What the player is told about a damaged save.
import ./salvage { Loss, Salvage }

// This is none if nothing was lost.
pub fn damage_notice(salvage: Salvage) -> Text? {
  claim (result is none) == salvage.losses.is_empty()

  if salvage.losses.is_empty() { return none }
  is_all_lost = salvage.rescued() is none
  var notice = if is_all_lost {
    "Your save couldn’t be read, so everything starts afresh."
  } else {
    "Part of your save couldn’t be read."
  }

  lost = salvage.losses.keys().filter_map(describe)
  if not lost.is_empty() { notice.add(" Lost: {lost.join("; ")}.") }
  if salvage.losses.has(:undiscovered) and not is_all_lost {
    notice.add(" Only what could be made out has been kept.")
  }

  notice
}

fn describe(loss: Loss) -> Text? {
  match loss {
    :week(some(telling)) => "your week in “{telling.title()}”"
    :week(none) => "at least one telling’s week"
    :kept_days(telling) => "the days kept for Redo in “{telling.title()}”"
    :finding(some(telling)) => "at least one ending that you had found in “{telling.title()}”"
    :finding(none) => "at least one ending that you had found"
    :undiscovered => none
  }
}
