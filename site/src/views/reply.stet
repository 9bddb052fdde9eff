// Today's letter from Hare to one giant.
import icons { Icon }
import extra/sortable { Sortable }
import ../play
import ../rules/mailbag { Paste, clippings_per_letter }
import ../rules/world { Giant, day_name }
import ./clipping { Shifts, Strip, Tone }

pub view Reply(to: Giant) {
  live pastes = play.game.mail.letter_to(to, play.game.today)
  live room = clippings_per_letter - @pastes.size

  <section class="reply to-{to.name}" aria-label="Your letter to {to.title}">
    <h3>"From Hare, at the anthill" <time>{day_name(play.game.today)}</time></h3>
    <p class="printed">"To {to.title}"</p>
    if @pastes.is_empty() {
      <p class="room first">
        <Icon name={icons.scissors}/>
        "Choose a sentence in one of {to.other().title}’s letters to paste it here."
      </p>
    } else {
      <Sortable
        class="clippings"
        items={@pastes}
        id={paste => paste.clipping}
        name={paste => play.game.mail.clippings[paste.clipping].sentence.text}
        label="Clippings for {to.title}"
        on.move={play.reorder(value.id, value.before)}
      >
        view row(paste) { <Pasted paste={paste}/> }
      </Sortable>
      if @room > 0 { <p class="room">"Room for {@room} more"</p> }
    }
    <p class="printed signature"><Icon name={icons.paw_print}/></p>
  </section>
}

view Pasted(paste: Paste) {
  // Without this, a clipping would fly in again whenever its row was moved.
  var has_landed = false
  clipping = play.game.mail.clippings.get(paste.clipping) else return

  <div class="pasted">
    <div class="glued" class.flying={not @has_landed} on.animationend={@has_landed = true}>
      <Strip clipping={clipping}/>
    </div>
    <button
      class="ghost icon small"
      aria-label="Peel off: {clipping.sentence.text}"
      on.click={play.put_back(paste.clipping)}
    >
      <Icon name={icons.x}/>
    </button>
    <p class="notes">
      <Tone sting={clipping.sentence.sting(paste.heading())}/>
      <Shifts clipping={clipping} heading={paste.heading()}/>
    </p>
  </div>
}
