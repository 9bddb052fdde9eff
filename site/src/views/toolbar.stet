// The bar above the desk, with the tale's goal and the ways to get help.
import icons { Icon }
import ../address
import ../play
import ../questions
import ../rules/world { day_name }
import ../tales/weaverbird/numbers { level_of }
import ./help { HintsDialog, RulesDialog }
import ./share { ShareDialog }

type Sheet = rules | hints | share

pub view Toolbar() {
  var open: Sheet? = none
  tale = play.game.tale

  <header class="toolbar">
    <a class="button on-desk icon" href="?" aria-label="All tellings">
      <Icon name={icons.arrow_left}/>
    </a>
    <h1>{tale.title}</h1>
    <p class="goal">
      if address.telling is :weaverbird(serial) {
        <b class="level">{level_of(serial.number).title}</b> " "
      }
      "Bring both giants, fit to pull, to the same rope at the same hour, by {day_name(tale.almanac.last_day)}."
    </p>
    <button class="on-desk" aria-label="Hints" on.click={@open = :hints}>
      <Icon name={icons.lightbulb}/><span>"Hints"</span>
    </button>
    <button class="on-desk" aria-label="How to play" on.click={@open = :rules}>
      <Icon name={icons.book_open}/><span>"How to play"</span>
    </button>
    <button class="on-desk" aria-label="Share" on.click={@open = :share}>
      <Icon name={icons.share_2}/><span>"Share"</span>
    </button>
    <button class="on-desk" aria-label="Start over" on.click={questions.start_over()}>
      <Icon name={icons.rotate_ccw}/><span>"Start over"</span>
    </button>
  </header>
  if @open == some(:rules) { <RulesDialog on.close={@open = none}/> }
  if @open == some(:share) { <ShareDialog on.close={@open = none}/> }
  if @open == some(:hints) {
    <HintsDialog hints={tale.hints} solution={tale.solution} on.close={@open = none}/>
  }
}
