// A week as the letters and digits that follow `&week=` in a link.
//
// People keep their links, so this form is fixed. It's hex, with a byte for each clipping's number
// and "ff" between one day and the next. Then come a checksum and a "z", which shows that nothing
// has been cut off the end.
import codec
import crc
import ../rules/mailbag { ClippingId }
import ../rules/week { Week }
import ./tellings { Telling }

// No telling has this many clippings.
const day_break: u8 = 255
const checksum_digits = 8

// A damaged save may have moves that the rules refuse. They aren't on the desk, or in its link.
pub fn code_for(telling: Telling, week: Week) -> Text {
  write(telling, week.as_played(telling.tale()))
}

// This is none unless the code is whole, is this telling's, and holds a week that could be played.
pub fn week_in(telling: Telling, code: Str) -> Week? {
  claim if result is some(week) {
    week.kept.is_empty()
      and week.as_played(telling.tale()) == week
      and code_for(telling, week) == code
  }

  if code.size <= checksum_digits { return none }
  week = unpack(try codec.from_hex(code.bytes[..code.size - checksum_digits - 1]))
  if write(telling, week) == code and week.as_played(telling.tale()) == week { week } else { none }
}

fn write(telling: Telling, week: Week) -> Text {
  bytes = pack(week)
  "{codec.hex(bytes)}{checksum(telling, bytes)}z"
}

// This covers the telling too, so that a slip in an address can't give a week to another number.
fn checksum(telling: Telling, bytes: [u8]) -> Text {
  name: Text = if telling is :weaverbird(serial) { "{serial.number}" } else { telling.name() }
  var sum = List<u8>()
  sum.put_be32(crc.crc32(0, concat([name, " ", bytes])))
  codec.hex(sum)
}

fn pack(week: Week) -> List<u8> {
  claim result == packed(week.posted, week.draft)

  var bytes = List<u8>()
  for day, ids in week.posted {
    invariant bytes == packed(week.posted[..day], [])

    bytes.append(ids.map(id => u8(id)))
    bytes.push(day_break)
  }

  bytes + week.draft.map(id => u8(id))
}

fn unpack(bytes: [u8]) -> Week {
  claim fit_in_bytes(result.posted, result.draft) and result.kept.is_empty()
  claim packed(result.posted, result.draft) == bytes

  var week = Week {}
  for byte in bytes {
    if byte == day_break {
      week.posted.push(replace(edit week.draft, []))
    } else {
      week.draft.push(byte)
    }
  }

  week
}

spec fn fit_in_bytes(posted: [List<ClippingId>], draft: [ClippingId]) -> Bool {
  (every id in draft { id < 255 }) and every ids in posted {
    every id in ids { id < 255 }
  }
}

spec fn packed(posted: [List<ClippingId>], draft: [ClippingId]) -> [u8] {
  today = draft.map(id => u8.wrap(id))
  yesterday = posted.last() else return today
  packed(posted[..posted.size - 1], yesterday) + [255] + today
}

// No two weeks are packed alike.
proof fn packs_apart(
  posted: [List<ClippingId>],
  draft: [ClippingId],
  other_posted: [List<ClippingId>],
  other_draft: [ClippingId],
) {
  require fit_in_bytes(posted, draft) and fit_in_bytes(other_posted, other_draft)
  require packed(posted, draft) == packed(other_posted, other_draft)

  claim posted == other_posted and draft == other_draft

  if posted.last() is some(day) and other_posted.last() is some(other_day) {
    packs_apart(posted[..posted.size - 1], day, other_posted[..other_posted.size - 1], other_day)
  }
}

// A link gives exactly the week that it was made from.
pub proof fn gives_its_week(telling: Telling, week: Week) {
  require week.kept.is_empty() and fit_in_bytes(week.posted, week.draft)

  claim if week.as_played(telling.tale()) returns played and played == week {
    if code_for(telling, week) returns code and week_in(telling, code) returns opened {
      opened == some(week)
    }
  }

  if pack(week) returns bytes and unpack(bytes) returns back {
    packs_apart(week.posted, week.draft, back.posted, back.draft)
  }
}

// A link that's cut short gives no week, in any telling.
pub proof fn is_refused_if_cut_short(telling: Telling, week: Week, opened_in: Telling, rest: Str) {
  require rest.bytes.is_prefix_of(code_for(telling, week).bytes) and rest != code_for(telling, week)

  claim week_in(opened_in, rest) is none
}
