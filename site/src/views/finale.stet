// The screen that replaces the desk when the story is over.
import icons { Icon }
import ../address
import ../art/tableau { Tableau }
import ../play
import ../questions
import ../rules/ending { Ending }
import ../rules/world { day_name }
import ../save
import ../tales/epilogue
import ../today
import ./share { ShareDialog }
import ./warnings { Warnings }

pub view Finale(ending: Ending) {
  var is_sharing = false
  is_won = ending == :tug_of_war

  <Warnings/>
  <main class="finale">
    <Tableau game={play.game} ending={ending}/>
    <article>
      <h1 tabindex="-1" autofocus>{ending.title}</h1>
      <p class="reason">{epilogue.reason(play.game, ending)}</p>
      <p class="story">{epilogue.story(ending)}</p>
      if is_won and play.game.is_spotless() {
        <p class="medal">
          <Icon name={icons.star}/>"Spotless: neither giant had a moment’s doubt."
        </p>
      } else if is_won {
        <p class="dare">"Can you do it without raising any suspicion?"</p>
      }
      <footer>
        if is_won and save.progress.next_after(address.telling, today.number) is some(next) {
          <a class="button primary" href={next.address()}>"Next: {next.title()}"</a>
        }
        <button class.primary={not is_won} on.click={play.take_back()}>
          <Icon name={icons.undo_2}/>
          "Take back {day_name(play.game.today - 1)}"
        </button>
        <button on.click={@is_sharing = true}><Icon name={icons.share_2}/>"Share"</button>
        <button on.click={questions.start_over()}>"Start over"</button>
        <a class="button" href="?">"All tellings"</a>
      </footer>
    </article>
  </main>
  if @is_sharing { <ShareDialog on.close={@is_sharing = false}/> }
}
