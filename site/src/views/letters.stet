// The pile of letters from one giant, newest first, from which sentences are cut.
import icons { Icon }
import ../night
import ../play
import ../rules/mailbag { ClippingId }
import ../rules/world { Day, Giant, day_name }
import ./clipping { Words }

pub view Pile(author: Giant) {
  <section class="pile by-{author.name}" aria-label="Letters from {author.title}">
    for night in reverse world.sunday..play.game.today key night {
      <Letter author={author} night={night}/>
    }
  </section>
}

view Letter(author: Giant, night: Day) {
  live ids = play.game.mail.letter_from(author, night)

  if not @ids.is_empty() {
    <article class="letter">
      <h3>
        "From {author.title}, at {author.animal.home.title}" <time>"{day_name(night)} night"</time>
      </h3>
      <p class="hand">{greeting(author)}</p>
      for id in @ids key id { <Line id={id}/> }
      <p class="hand signature">{signature(author)}</p>
    </article>
  }
}

fn greeting(author: Giant) -> Str {
  if author == :elephant { "My dear Hare," } else { "Hare!" }
}

fn signature(author: Giant) -> Str {
  if author == :elephant { "Yours weightily, Elephant" } else { "Love and mud, Hippo" }
}

view Line(id: ClippingId) {
  clipping = play.game.mail.clippings.get(id) else return
  use = use_of(id)

  <button
    class="plain line"
    class.hole={use != :uncut}
    class.sent={use is :sent(_)}
    aria-label="{verb_for(use)}: {clipping.sentence.text}"
    on.click={press(id)}
  >
    <span class="hand words"><Words text={clipping.sentence.text}/></span>
    match use {
      :uncut => <Icon name={icons.scissors} class="scissors"/>
      :pasted => <small>"in today’s letter to {clipping.author.other().title}"</small>
      :sent(date) => <small>"sent on {day_name(date)}"</small>
    }
  </button>
}

type Use = uncut | pasted | sent(Day)

fn use_of(id: ClippingId) -> Use {
  paste = play.game.mail.paste_of(id) else return :uncut
  if paste.date == play.game.today { :pasted } else { :sent(paste.date) }
}

table verb_for(use: Use) -> Str {
  :uncut   => "Cut out"
  :pasted  => "Put back"
  :sent(_) => "See how it was read"
}

fn press(id: ClippingId) {
  match use_of(id) {
    :uncut => play.snip(id)
    :pasted => play.put_back(id)
    :sent(date) => night.start_reading(date)
  }
}
