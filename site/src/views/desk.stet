// Hare's desk. Everything to do with Elephant is on the left, and with Hippo on the right.
import icons { Icon }
import ../art/panorama { Panorama }
import ../play
import ../rules/world { Giant, day_name }
import ./calendar { Calendar }
import ./letters { Letters }
import ./reply { Reply }
import ./standing { Standing }
import ./toolbar { Toolbar }

pub view Desk() {
  <main class="desk">
    <Toolbar/>
    <Panorama game={play.game}/>
    <div class="papers">
      for giant in Giant.all key giant {
        <div class="from-{giant.name}"><Letters author={giant}/></div>
        <div class="for-{giant.name}">
          <Standing giant={play.game.reader(giant)} patience={play.game.tale.patience}/>
          <Reply to={giant}/>
        </div>
      }
    </div>
    <footer>
      <Calendar almanac={play.game.tale.almanac} today={play.game.today}/>
      if play.game.today > world.monday {
        <button class="on-desk" on.click={play.take_back()}>
          <Icon name={icons.undo_2}/>
          "Take back {day_name(play.game.today - 1)}"
        </button>
      }
      <button class="primary" on.click={play.post()}>
        <Icon name={icons.send}/>
        "Post {day_name(play.game.today)}’s letters"
      </button>
    </footer>
  </main>
}
