// The pile of letters from one giant, newest first, from which sentences are cut.
import icons { Icon }
import ../play
import ../rules/mailbag { ClippingId }
import ../rules/world { Day, Giant, day_name }
import ./clipping { Words }

pub view Letters(author: Giant) {
  <section class="pile by-{author.name}" aria-label="Letters from {author.title}">
    for night in reverse world.sunday..play.game.today key night {
      <Letter author={author} night={night}/>
    }
  </section>
}

view Letter(author: Giant, night: Day) {
  live ids = play.game.mail.letter_from(author, night)

  if not @ids.is_empty() {
    <article class="letter">
      <h3>
        "From {author.title}, at {author.animal.home.title}" <time>"{day_name(night)} night"</time>
      </h3>
      <p class="hand">{greeting(author)}</p>
      for id in @ids key id { <Line id={id}/> }
      <p class="hand signature">{signature(author)}</p>
    </article>
  }
}

fn greeting(author: Giant) -> Str {
  if author == :elephant { "My dear Hare," } else { "Hare!" }
}

fn signature(author: Giant) -> Str {
  if author == :elephant { "Yours weightily, Elephant" } else { "Love and mud, Hippo" }
}

// A sentence, or the hole where it was. Pressing one of today's holes puts its sentence back.
view Line(id: ClippingId) {
  clipping = play.game.mail.clippings.get(id) else return
  text = clipping.sentence.text
  paste = play.game.mail.paste_of(id)
  is_sent = paste is some(sent) and sent.date < play.game.today

  <button
    class="plain line"
    class.hole={paste is not none}
    disabled={is_sent}
    aria-label={
      if paste is none {
        "Cut out: {text}"
      } else if is_sent {
        "Sent: {text}"
      } else {
        "Put back: {text}"
      }
    }
    on.click={if paste is none { play.snip(id) } else { play.put_back(id) }}
  >
    <span class="hand words"><Words text={text}/></span>
    if paste is some(used) {
      <small>
        if is_sent {
          "sent on {day_name(used.date)}"
        } else {
          "in today’s letter to {used.to.title}"
        }
      </small>
    } else {
      <Icon name={icons.scissors} class="scissors"/>
    }
  </button>
}
