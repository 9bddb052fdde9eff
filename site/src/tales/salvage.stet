// Reads a save. If it's damaged, each week and each found ending is read by itself.
import json { Json, Node }
import ../rules/mailbag { ClippingId }
import ../rules/week { Week }
import ./progress { Finding, Progress }
import ./tellings { Telling, handwritten }

// A loss names its telling if that much could be read. `undiscovered` is whatever a search may have
// missed: once a text isn't JSON, there's no knowing how many parts it had.
pub type Loss = week(Telling?) | kept_days(Telling) | finding(Telling?) | undiscovered

pub data Salvage { progress: Progress = Progress {}, losses: Set<Loss> = Set() }

pub fn Salvage.of(text: Str) -> Salvage {
  // A save that can be read whole is opened as it is, with nothing to report.
  claim if json.try_decode<Progress>(text) is some(whole) {
    result.progress == whole and result.losses.is_empty()
  }

  if json.try_decode<Progress>(text) is some(progress) { return Salvage { progress } }
  var salvage = Salvage {}
  if json.parse_object(text) is some(save) {
    salvage.read_parts(save.root())
  } else {
    salvage.search(text)
  }

  salvage
}

// This is none if nothing at all could be read.
pub fn Salvage.rescued(self) -> Progress? {
  claim if @losses.is_empty() { result == @progress }

  if @progress == Progress {} and not @losses.is_empty() { none } else { @progress }
}

fn Salvage.read_parts(edit self, save: Node) {
  for entry in parts_of(save.at("weeks")) {
    @keep_week(telling_in(entry.item(0)), entry.item(1).json())
  }

  for entry in parts_of(save.at("found")) {
    @keep_finding(telling_in(entry.at("telling")), entry.json())
  }
}

// A list's items. Anything else that stands in a list's place is tried as its one item.
fn parts_of(list: Node) -> List<Node> {
  if list.as_list() is some(items) { return items.list() }
  if list.has_value() { [list] } else { [] }
}

fn telling_in(name: Node) -> Telling? { json.try_decode<Telling>(name.json()) }

// One stray comma stops the whole text from being JSON. Its parts can still be found by their
// tellings' names, as in `["crocodile",{…}]` and `{"telling":"crocodile",…}`, though there's no
// knowing what else it held.
fn Salvage.search(edit self, text: Str) {
  for telling in handwritten {
    pieces = text.split_text(json.encode(telling))
    for i in 1..pieces.size { @keep_part_around(pieces[i - 1], telling, pieces[i]) }
  }

  // Weaverbird's are named as in `{"weaverbird":"008-008"}`, so one pass finds them all.
  pieces = text.split_text(`"weaverbird"`)
  for i in 1..pieces.size {
    (serial, some(after)) = pieces[i].cut('}') else continue
    telling = json.try_decode<Telling>("\{\"weaverbird\"{serial}}") else continue
    @keep_part_around(pieces[i - 1].trim_end().trim_suffix("\{"), telling, after)
  }

  @losses.add(:undiscovered)
}

fn Salvage.keep_part_around(edit self, before: Str, telling: Telling, after: Str) {
  if before.trim_end().ends_with(":") {
    fields = before.cut_last('{').1 else ""
    @keep_finding(telling, first_object("\{{fields}{json.encode(telling)}{after}"))
  } else {
    @keep_week(telling, first_object(after.trim_start().trim_prefix(",")))
  }
}

// The text as far as the brace that closes its first, or all of it if none does.
fn first_object(text: Str) -> Str {
  var depth = 0
  for i, byte in text.bytes {
    if byte == '{' { depth += 1 }
    if byte == '}' {
      depth -= 1
      if depth == 0 { return text.first_bytes(i + 1) }
    }
  }

  text
}

// A week doesn't need what's kept for Redo.
data Played is Json { posted: List<List<ClippingId>> = [], draft: List<ClippingId> = [] }

fn played_in(text: Str) -> Played? {
  if json.try_decode<Played>(text) is some(played) { return played }

  // With a brace astray, the text runs on into the next telling's week.
  var own = text.cut_text("weaverbird").0
  for telling in handwritten { own = own.cut_text(telling.name()).0 }
  Played {
    posted: try json.try_decode<List<List<ClippingId>>>(try list_named("posted", own)),
    draft: try json.try_decode<List<ClippingId>>(try list_named("draft", own)),
  }
}

// This goes as far as the last bracket before the next name, so that a stray one in the list can't
// pass for its end. One that comes straight after a comma isn't the list's.
fn list_named(name: Str, text: Str) -> Str? {
  value = (try text.cut_text("\"{name}\"").1).trim_start().trim_prefix(":").cut('"').0.cut('}').0
  value.first_bytes((try value.find_last(']')) + 1).trim_suffix(",]")
}

fn Salvage.keep_week(edit self, named: Telling?, text: Str) {
  if named is some(telling) and not @progress.weeks.has(telling) {
    if json.try_decode<Week>(text) is some(week) {
      @progress.weeks[telling] = week
      return
    }

    if played_in(text) is some(played) {
      @progress.weeks[telling] = Week { posted: played.posted, draft: played.draft }
      @losses.add(:kept_days(telling))
      return
    }
  }

  @losses.add(:week(named))
}

fn Salvage.keep_finding(edit self, named: Telling?, text: Str) {
  if json.try_decode<Finding>(text) is some(finding) {
    @progress.found.push(finding)
  } else {
    @losses.add(:finding(named))
  }
}
