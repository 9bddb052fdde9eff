// Reads a save. If it's damaged, each week and each found ending is read by itself, and what can't
// be read is listed as lost.
import json { Json }
import ../rules/mailbag { ClippingId }
import ../rules/week { Week }
import ./parts { Kind }
import ./progress { Finding, Progress }
import ./tellings { Telling }

// A loss names its telling if that much could be read. `undiscovered` is whatever a search may have
// missed: once a text isn't JSON, there's no knowing how many parts it had.
pub type Loss = week(Telling?) | kept_days(Telling) | finding(Telling?) | undiscovered

pub data Salvage { progress: Progress = Progress {}, losses: Set<Loss> = Set() }

pub fn Salvage.of(text: Str) -> Salvage {
  // A save that can be read whole is opened as it is, with nothing to report.
  claim if json.try_decode<Progress>(text) is some(whole) {
    result.progress == whole and result.losses.is_empty()
  }

  if json.try_decode<Progress>(text) is some(progress) { return Salvage { progress } }
  var salvage = Salvage {}
  if json.parse_object(text) is some(save) {
    parts.read_listed(save.root(), (kind, named, part) => salvage.keep(kind, named, part))
  } else {
    parts.search(text, (kind, named, part) => salvage.keep(kind, named, part))
    salvage.losses.add(:undiscovered)
  }

  salvage
}

// This is none if nothing at all could be read.
pub fn Salvage.rescued(self) -> Progress? {
  claim if @losses.is_empty() { result == @progress }

  if @progress == Progress {} and not @losses.is_empty() { none } else { @progress }
}

fn Salvage.keep(edit self, kind: Kind, named: Telling?, text: Str) {
  match kind {
    :week => @keep_week(named, text)
    :finding => @keep_finding(named, text)
  }
}

fn Salvage.keep_week(edit self, named: Telling?, text: Str) {
  if named is some(telling) and not @progress.weeks.has(telling) {
    if json.try_decode<Week>(text) is some(week) {
      @progress.weeks[telling] = week
      return
    }

    if played_in(text) is some(played) {
      @progress.weeks[telling] = Week { posted: played.posted, draft: played.draft }
      @losses.add(:kept_days(telling))
      return
    }
  }

  @losses.add(:week(named))
}

// A week doesn't need what's kept for Redo.
data Played is Json { posted: List<List<ClippingId>> = [], draft: List<ClippingId> = [] }

fn played_in(week: Str) -> Played? {
  if json.try_decode<Played>(week) is some(played) { return played }
  (posted, draft) = try parts.played_lists_in(week)
  Played {
    posted: try json.try_decode<List<List<ClippingId>>>(posted),
    draft: try json.try_decode<List<ClippingId>>(draft),
  }
}

fn Salvage.keep_finding(edit self, named: Telling?, text: Str) {
  if json.try_decode<Finding>(text) is some(finding) {
    @progress.found.push(finding)
  } else {
    @losses.add(:finding(named))
  }
}
