// Shorthand for writing the giants' letters.
import ../rules/sentence { Sentence, Spot, Statement, When }
import ../rules/world { Hour }

pub fn line(text: Str, take says: List<Statement>) -> Sentence { Sentence { text, says } }

pub const insult = Statement.mocks(:you)
pub const kindness = Statement.praises(:you)

pub fn day(when: When) -> Statement { :proposes(:day(when)) }

pub fn hour(time: Hour) -> Statement { :proposes(:hour(time)) }

pub fn rope(spot: Spot) -> Statement { :proposes(:rope(spot)) }
