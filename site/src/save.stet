// The player's progress, and how this tab keeps it in the browser.
//
// Every tab writes the whole of one save, with no lock, and any write can fail. So a tab remembers
// its own moves, and shows them on top of whatever is stored.
//
// - `change` makes a move, and saves it with any earlier ones that the save lacks.
// - `hear_other_tab` saves them again if another tab has saved over them.
// - `catch_up` drops them if the save has been cleared or damaged, unless the last write failed.
import storage
import ./tales/moves { Moves }
import ./tales/notice { damage_notice }
import ./tales/progress { Progress }
import ./tales/salvage { Salvage }
import ./tales/tellings { Telling }

const key = "hare-handles-the-mail"

// After a failed write, a slot stops hearing other tabs, so the page only writes through this one.
// `from_text` just tells it what can be read, for the copy that it keeps of a damaged save.
live slot =
  storage.slot(key, Progress {}, from_text: text => Salvage.of(text).rescued(), shows_notice: false)

live other_tabs = storage.watch(key, on.outside_change: hear_other_tab())

fn stored_text() -> Text? { Storage.get(:local, key) }

// What this tab holds. `progress` is the save that it last saw, with its own moves on top.
type TabSave { seen_text: Text?, own_moves: Moves, progress: Progress, damage: Text? }

fn TabSave.new(take text: Text?) -> TabSave {
  var new = TabSave { seen_text: none, own_moves: Moves(), progress: Progress {}, damage: none }
  saved = new.read(text)
  TabSave { ..new, progress: saved }
}

// Returns what can be made of the stored text. Damage is reported when its text is first seen.
fn TabSave.read(edit self, take text: Text?) -> Progress {
  salvage = text.map(it => Salvage.of(it)) else Salvage {}
  if text != @seen_text and damage_notice(salvage) is some(notice) { @damage = notice }
  @seen_text = text
  salvage.progress
}

// Takes in the save as it is now, and returns it without this tab's moves.
fn TabSave.catch_up(edit self, take text: Text?, has_failed: Bool) -> Progress {
  saved = @read(text)

  // Every move leaves its time. A save with none has been cleared, damaged or put there by hand,
  // and isn't one that raced with this tab's.
  if saved.moved.is_empty() and not has_failed { @own_moves = Moves() }
  @progress = @own_moves.added_to(saved)
  saved
}

fn TabSave.note_move(edit self, telling: Telling, saved: Progress, now: Moment) {
  @own_moves.note(telling, edit @progress, saved, now)
}

var held = TabSave(stored_text())

pub live progress = @held.progress

// Makes a move in one telling. One that fails isn't a move, so nothing is saved.
pub fn change<R: Owned, E>(telling: Telling, make_move: pure fn(edit Progress) -> R fails E) -> R
    fails E {
  saved = @held.catch_up(stored_text(), @slot.has_failed)
  outcome = make_move(edit @held.progress)
  @held.note_move(telling, saved, Clock.now())
  write()
  outcome
}

// The other tab may have saved before it heard of this one's move. After a failed write, that waits
// for this tab's next move.
fn hear_other_tab() {
  saved = @held.catch_up(stored_text(), @slot.has_failed)
  if @held.progress != saved and not @slot.has_failed { write() }
}

fn write() {
  @slot.set(@held.progress)
  @held.seen_text = stored_text()
}

// What was lost from a damaged save. A move saves over the damage, and leaves this to be read.
pub live damage = @held.damage

pub fn dismiss_damage() { @held.damage = none }

var is_failure_dismissed = false
pub live warns_of_failure = @slot.has_failed and not @is_failure_dismissed

pub fn dismiss_failure() { @is_failure_dismissed = true }

// Once a write has worked, the next failure is news again.
task forget_dismissal {
  restart on @slot.has_failed

  @is_failure_dismissed = false
}
