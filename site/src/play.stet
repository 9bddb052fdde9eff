// The game that's on the desk, and the player's moves in it.
import widgets/toasts
import ./address
import ./rules/mailbag { ClippingId }
import ./save

pub live game = save.progress.week(address.telling).replay(address.telling.tale())
pub live can_redo = save.progress.week(address.telling).can_redo(address.telling.tale())

pub fn snip(id: ClippingId) {
  open = address.telling
  save.change(open, it => it.week_to_change(open).snip(open.tale(), id)) catch e {
    // The other refusals mean that another tab got there first, which the desk now shows.
    if e == :letter_full {
      toasts.show("That letter is full. Peel a clipping off to make room.", kind: :warning)
    }
  }
}

pub fn put_back(id: ClippingId) {
  open = address.telling
  save.change(open, it => it.week_to_change(open).put_back(id))
}

pub fn reorder(id: ClippingId, before: ClippingId?) {
  open = address.telling
  save.change(open, it => it.week_to_change(open).reorder(id, before))
}

pub fn post() {
  open = address.telling
  save.change(open, it => it.post(open))
}

pub fn take_back() {
  open = address.telling
  save.change(open, it => it.week_to_change(open).take_back(open.tale()))
}

pub fn redo() {
  open = address.telling
  save.change(open, it => it.redo(open))
}
