// Asking before a week is replaced, by an empty one or by a link's.
import widgets/dialog
import ./address
import ./rules/week { Week }
import ./save
import ./tales/tellings { Telling }

pub action start_over() {
  skip if running

  open = address.telling
  if await may_replace_week(open, "Go back to Monday?") { replace_week(open, Week {}) }
}

// Back and Forward cancel that question, whether they leave the telling or the whole page, which
// the browser may keep. If it were still waiting, Stet would put a notice over the desk.
task leave_question {
  restart on address.chosen

  loop {
    start_over.stop()
    await Window.wait_for(["pagehide"])
  }
}

pub fn may_replace_week(open: Telling, question: Str) -> Bool {
  claim if result { dialog.confirm returned true }

  await dialog.confirm(
    question,
    detail: "Your letters in “{open.title()}” will be thrown away. You’ll keep the endings that you’ve found.",
    accept: "Throw them away",
    is_destructive: true,
  )
}

pub fn replace_week(open: Telling, replacement: Week) {
  save.change(open, it => it.weeks[open] = replacement)
}
