// A sentence on its author's paper, and Hare's pencil notes on it.
import icons { Icon }
import ../rules/mailbag { Clipping }
import ../rules/pointers
import ../rules/sentence { Heading }

// A sentence's exact text, with the words that can change their meaning marked.
pub view Words(text: Str) {
  for i, piece in pointers.pieces(text) key i {
    if piece.pointer is none { {piece.text} } else { <mark>{piece.text}</mark> }
  }
}

pub view Strip(clipping: Clipping) {
  <p class="strip by-{clipping.author.name}"><Words text={clipping.sentence.text}/></p>
}

// What the marked words meant to their writer, and what they mean under this heading.
pub view Shifts(clipping: Clipping, heading: Heading) {
  for shift in pointers.shifts(clipping.sentence.text, clipping.heading(), heading)
      key shift.phrase {
    <span class="shift">
      <b>{shift.phrase}</b>
      " "
      if shift.was != shift.now { <del>{shift.was}</del> " " }
      <ins>{shift.now}</ins>
    </span>
  }
}

pub view Tone(sting: Int) {
  if sting > 0 {
    <span class="tone insult"><Icon name={icons.flame}/>"insult"</span>
  } else if sting < 0 {
    <span class="tone kindness"><Icon name={icons.heart}/>"kindness"</span>
  }
}
