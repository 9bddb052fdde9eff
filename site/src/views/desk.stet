// Hare's desk. Everything to do with Elephant is on the left, and with Hippo on the right. A narrow
// window has room for only one reply, and the letters that it's cut from, so there it has tabs,
// with both giants' plans under them.
import icons { Icon }
import widgets/tabs
import ../art/panorama { Panorama }
import ../night
import ../play
import ../rules/mailbag { clippings_per_letter }
import ../rules/world { Giant, day_name }
import ./calendar { Calendar }
import ./letters { Pile }
import ./plans { Plans }
import ./reply { Reply }
import ./standing { Standing }
import ./toolbar { Toolbar }
import ./warnings { Warnings }

pub view Desk() {
  var writing_to = Giant.hippo

  <main class="desk">
    <Toolbar/>
    <Panorama game={play.game}/>
    <div class="narrow-head">
      <tabs.Tabs
        id="replies"
        class="reply-tabs"
        aria-label="Today’s letters"
        items={Giant.all}
        selected={@writing_to}
        on.select={@writing_to = value}
      >
        view label(giant) {
          "To {giant.title} ({play.game.mail.letter_to(giant, play.game.today).size} of {clippings_per_letter})"
        }
      </tabs.Tabs>
      <Plans game={play.game}/>
    </div>
    <tabs.Panel id="replies" class="papers">
      for giant in Giant.all key giant {
        <div class="from-{giant.name}" class.aside={giant == @writing_to}>
          <Pile author={giant}/>
        </div>
        <div class="for-{giant.name}" class.aside={giant != @writing_to}>
          <Standing reader={play.game.reader(giant)} patience={play.game.tale.patience}/>
          <Reply to={giant}/>
        </div>
      }
    </tabs.Panel>
    <PostBar/>
  </main>
}

view PostBar() {
  today = play.game.today

  <footer>
    <Warnings/>
    <Calendar almanac={play.game.tale.almanac} today={today}/>
    <div class="actions">
      if today > world.monday {
        <button class="on-desk take-back" on.click={play.take_back()}>
          <span class="verb"><Icon name={icons.undo_2}/>"Take back"</span>
          " {day_name(today - 1)}"
        </button>
      }
      if play.can_redo {
        <button class="on-desk redo" on.click={play.redo()}>
          <span class="verb"><Icon name={icons.redo_2}/>"Redo"</span>
          " {day_name(today)}"
        </button>
      }
      <button class="primary" on.click={post_and_read()}>
        <Icon name={icons.send}/>
        "Post {day_name(today)}’s letters"
      </button>
    </div>
  </footer>
}

fn post_and_read() {
  play.post()
  night.start_reading(play.game.today - 1)
}
