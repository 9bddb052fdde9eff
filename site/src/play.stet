// The page's state: which tale is open, and what the player has done in each.
import router
import widgets/dialog
import widgets/toasts
import ./rules/game { Letters }
import ./rules/mailbag { ClippingId }
import ./rules/week { Week }
import ./rules/world { Day }
import ./save
import ./tales/link
import ./tales/tellings { Telling, handwritten, numbered }
import ./tales/weaverbird/numbers { parse_number }

live asks_for_weaverbird = router.query("telling") == "weaverbird"

pub live chosen = if @asks_for_weaverbird {
  parse_number(router.query("number") else "").map(numbered)
} else {
  handwritten.first_where(it => router.query("telling") == it.name())
}

pub live has_bad_number = @asks_for_weaverbird and @chosen is none
pub live telling = @chosen else Telling.grandmother
pub live game = save.progress.week(@telling).replay(@telling.tale())
pub live can_redo = save.progress.week(@telling).can_redo(@telling.tale())

// The router doesn't tell a bare `&week` from `&week=`, and only the second makes a link.
live link_code = if router.url.contains("&week=") { router.query("week") } else { none }
live linked_week = link.week_in(try @chosen, try @link_code)
pub live has_bad_link = @chosen is not none and @link_code is not none and @linked_week is none

// Without this, a reload would bring the link's week back over the player's later moves.
pub fn forget_link() { router.replace(@telling.address()) }

task open_link {
  restart on @chosen, @linked_week

  week = @linked_week else return
  open = @telling
  if save.progress.week(open).as_played(open.tale()) != week {
    stop_reading()
    is_adopted =
      save.progress.week(open) == Week {} and save.change(open, it => it.adopt(open, week))
    if not is_adopted and await may_throw_away(open, "Open the link’s week in place of yours?") {
      throw_away(open, week)
    }
  }

  forget_link()
}

// The night whose letters the player is watching the giants read.
pub var reading: Day? = none

var sent_when_reading_began: List<Letters> = []

pub fn start_reading(night: Day) {
  @reading = night
  @sent_when_reading_began = @game.letters_sent()
}

pub fn stop_reading() { @reading = none }

// Another tab can take back or replace the letters that are being read.
task leave_outdated_reading {
  run while @reading is not none and @game.letters_sent() != @sent_when_reading_began

  stop_reading()
}

// The browser's Back button can leave a tale in the middle of a reading.
task leave_reading {
  restart on @chosen

  stop_reading()
}

pub fn snip(id: ClippingId) {
  open = @telling
  save.change(open, it => it.week_to_change(open).snip(open.tale(), id)) catch e {
    // The other refusals mean that another tab got there first, which the desk now shows.
    if e == :letter_full {
      toasts.show("That letter is full. Peel a clipping off to make room.", kind: :warning)
    }
  }
}

pub fn put_back(id: ClippingId) {
  open = @telling
  save.change(open, it => it.week_to_change(open).put_back(id))
}

pub fn reorder(id: ClippingId, before: ClippingId?) {
  open = @telling
  save.change(open, it => it.week_to_change(open).reorder(id, before))
}

pub fn post() {
  open = @telling
  save.change(open, it => it.post(open))
  start_reading(@game.today - 1)
}

pub fn take_back() {
  open = @telling
  save.change(open, it => it.week_to_change(open).take_back(open.tale()))
}

pub fn redo() {
  open = @telling
  save.change(open, it => it.redo(open))
}

pub action start_over() {
  skip if running

  open = @telling
  if await may_throw_away(open, "Go back to Monday?") { throw_away(open, Week {}) }
}

// Back and Forward cancel that question, whether they leave the telling or the whole page, which
// the browser may keep. If it were still waiting, Stet would put a notice over the desk.
task leave_question {
  restart on @chosen

  loop {
    start_over.stop()
    await Window.wait_for(["pagehide"])
  }
}

fn may_throw_away(open: Telling, question: Str) -> Bool {
  claim if result { dialog.confirm returned true }

  await dialog.confirm(
    question,
    detail: "Your letters in “{open.title()}” will be thrown away. You’ll keep the endings that you’ve found.",
    accept: "Throw them away",
    is_destructive: true,
  )
}

fn throw_away(open: Telling, replacement: Week) {
  save.change(open, it => it.weeks[open] = replacement)
}
