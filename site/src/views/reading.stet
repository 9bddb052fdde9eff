// The night on which the giants read a day's letters, and what they make of each sentence.
import icons { Icon }
import widgets/dialog
import ../art/animals { Portrait }
import ../art/face { Mood }
import ../rules/game { Delivery, Game }
import ../rules/reader { Reaction, Verdict }
import ../rules/wording
import ../rules/world { Day, Giant, day_name }
import ./clipping { Shifts, Strip }

pub view Reading(game: Game, night: Day, on.close) {
  title = "{day_name(night)} night"

  // A click outside does nothing, so that a double click on Post can't skip the reading.
  <dialog.AlertDialog class="night" aria-label={title} on.close={on.close()}>
    <h2 tabindex="-1" autofocus>{title}</h2>
    <div class="readers">
      for giant in Giant.all key giant { <ReadBy game={game} giant={giant} night={night}/> }
    </div>
    <footer>
      <button class="primary" on.click={on.close()}>"On to {day_name(game.today)}"</button>
    </footer>
  </dialog.AlertDialog>
}

view ReadBy(game: Game, giant: Giant, night: Day) {
  letter = game.delivered(giant, night)

  <section class="read-by-{giant.name}">
    <header>
      <div class="face"><Portrait giant={giant} mood={mood_after(letter)}/></div>
      <h3>
        if letter.is_empty() { "{giant.title} gets no letter." } else { "{giant.title} reads…" }
      </h3>
    </header>
    <ol>
      for i, delivery in letter key i {
        clipping = game.mail.clippings.get(delivery.paste.clipping) else continue
        <li style.animation-delay="{i * 350}ms">
          <Strip clipping={clipping}/>
          <p class="notes"><Shifts clipping={clipping} heading={delivery.paste.heading()}/></p>
          <Remarks reaction={delivery.reaction} giant={giant}/>
        </li>
      }
    </ol>
  </section>
}

fn mood_after(letter: [Delivery]) -> Mood {
  if letter.any(delivery => delivery.reaction.doubt is not none) { return :doubtful }
  sting = letter.sum(delivery => delivery.reaction.sting)
  if sting > 0 { :cross } else if sting < 0 { :fond } else { :calm }
}

view Remarks(reaction: Reaction, giant: Giant) {
  if reaction.doubt is some(doubt) {
    truth = wording.of_truth(doubt)
    <p class="remark doubt"><Icon name={icons.eye}/>"But {truth}! Suspicion rises."</p>
  }
  for i, verdict in reaction.verdicts key i {
    <p class="remark" class.agreed={verdict.answer == :agreed}>
      <Icon name={if verdict.answer == :agreed { icons.check } else { icons.ban }}/>
      {explain(verdict)}
    </p>
  }
  if reaction.sting > 0 {
    <p class="remark insult"><Icon name={icons.flame}/>"{giant.title} is insulted."</p>
  } else if reaction.sting < 0 {
    <p class="remark kindness">
      <Icon name={icons.heart}/>"{giant.title} is touched, and calms down."
    </p>
  } else if reaction.doubt is none and reaction.verdicts.is_empty() {
    <p class="remark"><Icon name={icons.ellipsis}/>"{giant.title} shrugs."</p>
  }
}

fn explain(verdict: Verdict) -> Text {
  offer = wording.of_offer(wording.by_name(verdict.term))
  match verdict.answer {
    :agreed => "Agrees to come {offer}."
    :cannot_come => "Won’t come {offer}."
    :out_of_range => "Won’t come {offer}, which has gone by or is too far off."
  }
}
