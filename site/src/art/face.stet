// The expressions that both giants share.
import ../rules/reader { Reader, full_temper }

pub type Mood = calm | cross | fond | doubtful

pub fn mood_of(reader: Reader) -> Mood {
  if reader.temper >= full_temper - 1 { return :cross }
  if reader.temper <= 1 - full_temper { return :fond }
  if reader.suspicion() > 0 { :doubtful } else { :calm }
}

// An eye that looks to the right. `lid` is the color of the skin round it.
pub view Eye(x: Int, y: Int, mood: Mood, lid: Literal) {
  <g transform="translate({x} {y})" stroke-linecap="round">
    if mood == :fond {
      <path d="M-8 2Q0-9 8 2" fill="none" stroke="#2b2230" stroke-width="3.5"/>
    } else {
      <circle r="9.5" fill="#fffaf0"/>
      <circle cx="3" cy="1" r="4.5" fill="#2b2230"/>
    }
    match mood {
      :calm => <path d="M-9-15Q0-20 9-15" fill="none" stroke="#2b2230" stroke-width="3"/>
      :fond => <ellipse cx="-5" cy="17" rx="11" ry="7" fill="#f2778b" opacity="0.75"/>
      :cross => {
        <path d="M-11-11H12V-1Z" fill={lid}/>
        <path d="M-11-12L13-2" stroke="#2b2230" stroke-width="4.5"/>
      }
      :doubtful => {
        <path d="M-11-11H11V-1H-11Z" fill={lid}/>
        <path d="M-10-1H10M-9-11Q2-22 11-16" fill="none" stroke="#2b2230" stroke-width="3"/>
      }
    }
  </g>
}
