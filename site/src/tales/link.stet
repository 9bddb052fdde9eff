// A week as the letters and digits that follow `&week=` in a link.
//
// People keep their links, so this form is fixed. It's hex, with a byte for each clipping's number
// and "ff" between one day and the next. Then come a checksum and a "z", which shows that nothing
// has been cut off the end.
import codec
import crc
import ../rules/mailbag { ClippingId }
import ../rules/week { Week }
import ./tellings { Telling }

// No telling has this many clippings.
const day_break: u8 = 255
const checksum_digits = 8

// A damaged save may have moves that the rules refuse. They aren't on the desk, or in its link.
pub fn code_for(telling: Telling, week: Week) -> Text {
  write(telling, week.as_played(telling.tale()))
}

// This is none unless the code is whole, is this telling's, and holds a week that could be played.
pub fn week_in(telling: Telling, code: Str) -> Week? {
  if code.size <= checksum_digits { return none }
  week = unpack(try codec.from_hex(code.bytes[..code.size - checksum_digits - 1]))
  if write(telling, week) == code and week.as_played(telling.tale()) == week { week } else { none }
}

fn write(telling: Telling, week: Week) -> Text {
  bytes = pack(week)
  "{codec.hex(bytes)}{checksum(telling, bytes)}z"
}

// This covers the telling too, so that a slip in an address can't give a week to another number.
fn checksum(telling: Telling, bytes: [u8]) -> Text {
  name: Text = if telling is :weaverbird(serial) { "{serial.number}" } else { telling.name() }
  var sum = List<u8>()
  sum.put_be32(crc.crc32(0, concat([name, " ", bytes])))
  codec.hex(sum)
}

fn pack(week: Week) -> List<u8> {
  week.posted.flat_map(ids => pack_day(ids) + [day_break]) + pack_day(week.draft)
}

fn pack_day(ids: [ClippingId]) -> List<u8> { ids.map(id => u8(id)) }

fn unpack(bytes: [u8]) -> Week {
  var week = Week {}
  for byte in bytes {
    if byte == day_break {
      week.posted.push(replace(edit week.draft, []))
    } else {
      week.draft.push(byte)
    }
  }

  week
}
