// Picks the weeks and the found endings out of a damaged save, each as a text to be read by itself.
import json { Node }
import ./tellings { Telling, handwritten }

pub type Kind = week | finding

// Gives `keep` each part of a save that's still JSON, with its telling if the name can be read.
pub fn read_listed(save: Node, keep: fn(Kind, Telling?, Str)) {
  for entry in items_of(save.at("weeks")) {
    keep(:week, telling_in(entry.item(0)), entry.item(1).json())
  }

  for entry in items_of(save.at("found")) {
    keep(:finding, telling_in(entry.at("telling")), entry.json())
  }
}

// Anything else that stands in a list's place is tried as its one item.
fn items_of(list: Node) -> List<Node> {
  if list.as_list() is some(items) { return items.list() }
  if list.has_value() { [list] } else { [] }
}

fn telling_in(name: Node) -> Telling? { json.try_decode<Telling>(name.json()) }

// One stray comma stops a whole text from being JSON. These names are then the only landmarks: each
// part has one, and has ended by the next.
const names: List<Text> = handwritten.map(telling => Text(telling.name())) + ["weaverbird"]

// Gives `keep` each part of a save that isn't JSON, or as many as still have their names.
pub fn search(save: Str, keep: fn(Kind, Telling?, Str)) {
  for name in names {
    pieces = save.split_text("\"{name}\"")
    for i in 1..pieces.size {
      (before, telling, after) = around_name(pieces[i - 1], name, pieces[i]) else continue

      // A finding is written as `{"telling":"crocodile",…}`, and a week as `["crocodile",{…}]`.
      if before.trim_end().ends_with(":") {
        fields = before.cut_last('{').1 else ""
        keep(:finding, telling, first_object("\{{fields}{json.encode(telling)}{after}"))
      } else {
        keep(:week, telling, first_object(after.trim_start().trim_prefix(",")))
      }
    }
  }
}

// The telling that a name stands for, and the text on each side of it. The name of one of
// Weaverbird's goes on to its number, as in `{"weaverbird":"008-008"}`.
fn around_name(before: Str, name: Str, after: Str) -> (Str, Telling, Str)? {
  if name != "weaverbird" {
    return (before, try handwritten.first_where(it => it.name() == name), after)
  }

  (serial, some(rest)) = after.cut('}') else return none
  telling = try json.try_decode<Telling>("\{\"weaverbird\"{serial}}")
  (before.trim_end().trim_suffix("\{"), telling, rest)
}

// The text as far as the brace that closes its first, or all of it if none does.
fn first_object(text: Str) -> Str {
  var depth = 0
  for i, byte in text.bytes {
    if byte == '{' { depth += 1 }
    if byte == '}' {
      depth -= 1
      if depth == 0 { return text.first_bytes(i + 1) }
    }
  }

  text
}

// A week's posted days and its draft, whatever has happened to the rest of it.
pub fn played_lists_in(week: Str) -> (Str, Str)? {
  // With a brace astray, a week runs on into the next telling's, whose lists aren't its own. Even a
  // name that has lost its quotes or its number shows where that begins.
  var own = week
  for name in names { own = own.cut_text(name).0 }
  (try list_in(own, "posted"), try list_in(own, "draft"))
}

fn list_in(week: Str, field: Str) -> Str? {
  after_field = try week.cut_text("\"{field}\"").1

  // The colon may be what's missing.
  value = after_field.trim_start().trim_prefix(":")

  // Brackets can't be trusted, so the value ends at the next field's quote, or the week's brace.
  own = value.cut('"').0.cut('}').0

  // It's read to its last bracket, so that a stray one inside can't pass it off as a shorter list.
  list = own.first_bytes((try own.find_last(']')) + 1)

  // But a bracket straight after a comma is a stray in front of the next field.
  list.trim_suffix(",]")
}
