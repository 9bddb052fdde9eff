// The rules of the game, and each tale's hints.
import icons { Icon }
import widgets/dialog
import ../rules/mailbag { clippings_per_letter }
import ../rules/tale { Post }
import ../rules/world { Giant, day_name, monday }

pub view Rules() {
  <ul class="rules">
    <li>
      <h3><Icon name={icons.scissors}/>"Snip and paste"</h3>
      "Choose a sentence in any letter from one giant, and it goes into today’s letter to the other. A letter holds {clippings_per_letter} clippings, and each can be sent only once."
    </li>
    <li>
      <h3><Icon name={icons.shuffle}/>"Mind the marked words"</h3>
      "A reader thinks that the letter is from Hare, at the anthill, and written that day. So “I”, “you”, “here” and “tomorrow” all change their meaning."
    </li>
    <li>
      <h3><Icon name={icons.eye}/>"Don’t mention the trunk"</h3>
      "Each sentence that conflicts with what its reader knows adds one to that giant’s suspicion, though the rest of it still counts. If the gauge fills, you’re found out."
    </li>
    <li>
      <h3><Icon name={icons.flag}/>"Fix a day, an hour and a rope"</h3>
      "A giant sets out on the agreed day if you’ve named all three, and otherwise forgets that day. A later proposal replaces an earlier one. A giant agrees only to what you send it, and isn’t bound by its own proposal: Hippo’s “Make it Thursday” gives her no day."
    </li>
    <li>
      <h3><Icon name={icons.flame}/>"Make them cross"</h3>
      "Both have to be fit to pull when they get there. Insults raise a temper, and kindness lowers it. Be too nice, and they’ll end up friends."
    </li>
    <li>
      <h3><Icon name={icons.mail}/>"Fish for what you need"</h3>
      "The giants answer every night, and repeat what they’ve agreed to. You can snip those sentences too, and save them for the right day."
    </li>
  </ul>
}

pub view RulesDialog(on.close) {
  <dialog.Dialog class="wide-sheet" aria-label="How to play" on.close={on.close()}>
    <h2 tabindex="-1" autofocus>"How to play"</h2>
    <Rules/>
    <footer><button on.click={on.close()}>"Close"</button></footer>
  </dialog.Dialog>
}

// Each hint gives more away than the last, so they're shown one at a time. A solution comes last.
pub view HintsDialog(hints: List<Text>, solution: List<Post>, on.close) {
  var shown = 1
  count = hints.size + (if solution.is_empty() { 0 } else { 1 })

  <dialog.Dialog aria-label="Hints" on.close={on.close()}>
    <h2>"A word in your long ear"</h2>
    <ol class="hints" aria-live="polite">
      for i, hint in hints key i {
        if i < @shown { <li>{hint}</li> }
      }
      if @shown > hints.size { <Solution days={solution}/> }
    </ol>
    <footer>
      if @shown < count { <button on.click={@shown += 1}>"Another hint"</button> }
      <button on.click={on.close()}>"Close"</button>
    </footer>
  </dialog.Dialog>
}

view Solution(days: List<Post>) {
  var is_shown = false

  <li class="solution">
    if @is_shown {
      // The button that had the focus has gone, and the week should be read from its top.
      <p tabindex="-1" autofocus>
        "Begin on Monday, and send just these clippings, in this order."
      </p>
      for i, post in days key i {
        <section>
          <h3>{day_name(monday + i)}</h3>
          for giant in Giant.all key giant { <Clippings to={giant} words={post.to(giant)}/> }
        </section>
      }
    } else {
      <p>"Careful: this hint gives away the whole week, letter by letter."</p>
      <button on.click={@is_shown = true}>"Show the whole week"</button>
    }
  </li>
}

view Clippings(to: Giant, words: List<Text>) {
  <h4>"To {to.title}"</h4>
  if words.is_empty() {
    <p class="nothing">"Send nothing."</p>
  } else {
    <ol class="by-{to.other().name}">
      for i, text in words key i { <li>{text}</li> }
    </ol>
  }
}
