// Today's letter from Hare to one giant.
import icons { Icon }
import ../play
import ../rules/mailbag { Paste, clippings_per_letter }
import ../rules/world { Giant, day_name }
import ./clipping { Shifts, Strip, Tone }

pub view Reply(to: Giant) {
  live pastes = play.game.mail.letter_to(to, play.game.today)

  <section class="reply to-{to.name}" aria-label="Your letter to {to.title}">
    <h3>"From Hare, at the anthill" <time>{day_name(play.game.today)}</time></h3>
    <p class="printed">"To {to.title}"</p>
    for paste in @pastes key paste.clipping { <Pasted paste={paste}/> }
    if @pastes.is_empty() {
      <p class="room first">
        <Icon name={icons.scissors}/>
        "Choose a sentence in one of {to.other().title}’s letters to paste it here."
      </p>
    } else if @pastes.size < clippings_per_letter {
      <p class="room">"Room for {clippings_per_letter - @pastes.size} more"</p>
    }
    <p class="printed signature"><Icon name={icons.paw_print}/></p>
  </section>
}

view Pasted(paste: Paste) {
  clipping = play.game.mail.clippings.get(paste.clipping) else return

  <div class="pasted">
    <div class="glued"><Strip clipping={clipping}/></div>
    <button
      class="ghost icon small"
      aria-label="Peel off: {clipping.sentence.text}"
      on.click={play.put_back(paste.clipping)}
    >
      <Icon name={icons.x}/>
    </button>
    <p class="notes">
      <Tone sting={clipping.sentence.sting(paste.heading())}/>
      <Shifts clipping={clipping} heading={paste.heading()}/>
    </p>
  </div>
}
