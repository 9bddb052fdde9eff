// Hare's desk. Everything to do with Elephant is on the left, and with Hippo on the right.
import icons { Icon }
import ../art/panorama { Panorama }
import ../play
import ../rules/world { Giant, day_name }
import ./letters { Letters }
import ./reply { Reply }

pub view Desk() {
  <main class="desk">
    <Panorama game={play.game}/>
    <div class="papers">
      for giant in Giant.all key giant {
        <div class="from-{giant.name}"><Letters author={giant}/></div>
        <div class="for-{giant.name}"><Reply to={giant}/></div>
      }
    </div>
    <footer>
      <button class="primary" on.click={play.post()}>
        <Icon name={icons.send}/>
        "Post {day_name(play.game.today)}’s letters"
      </button>
    </footer>
  </main>
}
