// The page's state: which tale is open, and what the player has done in each.
import router
import storage
import widgets/dialog
import widgets/toasts
import ./rules/game { Letters }
import ./rules/mailbag { ClippingId }
import ./rules/week { Week }
import ./rules/world { Day }
import ./tales/link
import ./tales/moves { Moves }
import ./tales/notice { damage_notice }
import ./tales/progress { Progress }
import ./tales/salvage { Salvage }
import ./tales/tellings { Telling, handwritten, numbered }
import ./tales/weaverbird/numbers { parse_number }

const save_key = "hare-handles-the-mail"

// After a failed save, a slot stops hearing other tabs. So the page only writes through this one,
// and reads the save for itself.
live slot = storage.slot(
  save_key,
  Progress {},
  from_text: text => Salvage.of(text).rescued(),
  shows_notice: false,
)

live other_tabs = storage.watch(save_key, on.outside_change: hear_other_tab())

var own_moves = Moves()
var known_text = Storage.get(:local, save_key)

pub var progress = @slot.value

// Shows the save as it is now, with this tab's own moves, and returns it without them.
fn catch_up() -> Progress {
  text = Storage.get(:local, save_key)
  salvage = text.map(it => Salvage.of(it)) else Salvage {}
  if text != @known_text and damage_notice(salvage) is some(report) { @damage = report }
  @known_text = text

  // Every move leaves its time. A save with none has been cleared, damaged or put there by hand,
  // and isn't one that raced with this tab's.
  if salvage.progress.moved.is_empty() and not @slot.has_failed { @own_moves = Moves() }
  @progress = @own_moves.added_to(salvage.progress)
  salvage.progress
}

// Makes a move in one telling, and saves it with any earlier ones that couldn't be.
fn change<R: Owned, E>(open: Telling, make_move: pure fn(edit Progress) -> R fails E) -> R fails E {
  saved = catch_up()
  outcome = make_move(edit @progress)
  @own_moves.note(open, edit @progress, saved, Clock.now())
  save()
  outcome
}

fn save() {
  @slot.set(@progress)
  @known_text = Storage.get(:local, save_key)
}

live asks_for_weaverbird = router.query("telling") == "weaverbird"

pub live chosen = if @asks_for_weaverbird {
  parse_number(router.query("number") else "").map(numbered)
} else {
  handwritten.first_where(it => router.query("telling") == it.name())
}

pub live has_bad_number = @asks_for_weaverbird and @chosen is none
pub live telling = @chosen else Telling.grandmother
pub live game = @progress.week(@telling).replay(@telling.tale())
pub live can_redo = @progress.week(@telling).can_redo(@telling.tale())

// The router doesn't tell a bare `&week` from `&week=`, and only the second makes a link.
live link_code = if router.url.contains("&week=") { router.query("week") } else { none }
live linked_week = link.week_in(try @chosen, try @link_code)
pub live has_bad_link = @chosen is not none and @link_code is not none and @linked_week is none

// Without this, a reload would bring the link's week back over the player's later moves.
pub fn forget_link() { router.replace(@telling.address()) }

task open_link {
  restart on @chosen, @linked_week

  week = @linked_week else return
  open = @telling
  if @progress.week(open).as_played(open.tale()) != week {
    stop_reading()
    is_adopted = @progress.week(open) == Week {} and change(open, it => it.adopt(open, week))
    if not is_adopted and await may_throw_away(open, "Open the link’s week in place of yours?") {
      throw_away(open, week)
    }
  }

  forget_link()
}

// What was lost from a damaged save. A move saves over the damage, and leaves this to be read.
pub var damage = damage_notice(Salvage.of(try @known_text))

pub fn dismiss_damage() { @damage = none }

var is_failure_dismissed = false
pub live warns_of_failure = @slot.has_failed and not @is_failure_dismissed

pub fn dismiss_failure() { @is_failure_dismissed = true }

// Once a save has worked, the next failure is news again.
task forget_dismissal {
  restart on @slot.has_failed

  @is_failure_dismissed = false
}

// The night whose letters the player is watching the giants read.
pub var reading: Day? = none

var sent_when_reading_began: List<Letters> = []

pub fn start_reading(night: Day) {
  @reading = night
  @sent_when_reading_began = @game.letters_sent()
}

pub fn stop_reading() { @reading = none }

fn hear_other_tab() {
  // The other tab may have saved before it heard of this one's move. Storage has no lock.
  saved = catch_up()
  if @progress != saved and not @slot.has_failed { save() }
  if @game.letters_sent() != @sent_when_reading_began { stop_reading() }
}

// The browser's Back button can leave a tale in the middle of a reading.
task leave_reading {
  restart on @chosen

  stop_reading()
}

pub fn snip(id: ClippingId) {
  open = @telling
  change(open, it => it.week_to_change(open).snip(open.tale(), id)) catch e {
    // The other refusals mean that another tab got there first, which the desk now shows.
    if e == :letter_full {
      toasts.show("That letter is full. Peel a clipping off to make room.", kind: :warning)
    }
  }
}

pub fn put_back(id: ClippingId) {
  open = @telling
  change(open, it => it.week_to_change(open).put_back(id))
}

pub fn reorder(id: ClippingId, before: ClippingId?) {
  open = @telling
  change(open, it => it.week_to_change(open).reorder(id, before))
}

pub fn post() {
  open = @telling
  change(open, it => it.post(open))
  start_reading(@game.today - 1)
}

pub fn take_back() {
  open = @telling
  change(open, it => it.week_to_change(open).take_back(open.tale()))
}

pub fn redo() {
  open = @telling
  change(open, it => it.redo(open))
}

pub action start_over() {
  skip if running

  open = @telling
  if await may_throw_away(open, "Go back to Monday?") { throw_away(open, Week {}) }
}

// Back and Forward cancel that question, whether they leave the telling or the whole page, which
// the browser may keep. If it were still waiting, Stet would put a notice over the desk.
task leave_question {
  restart on @chosen

  loop {
    start_over.stop()
    await Window.wait_for(["pagehide"])
  }
}

fn may_throw_away(open: Telling, question: Str) -> Bool {
  claim if result { dialog.confirm returned true }

  await dialog.confirm(
    question,
    detail: "Your letters in “{open.title()}” will be thrown away. You’ll keep the endings that you’ve found.",
    accept: "Throw them away",
    is_destructive: true,
  )
}

fn throw_away(open: Telling, replacement: Week) { change(open, it => it.weeks[open] = replacement) }
