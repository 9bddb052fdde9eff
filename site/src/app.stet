import widgets/toasts
import ./play
import ./views/cover { Cover }
import ./views/desk { Desk }
import ./views/finale { Finale }
import ./views/reading { Reading }

view Page() {
  <div class="light">
    if play.chosen is none {
      <Cover/>
    } else if play.game.ending() is some(ending) and play.reading is none {
      // The ending waits until the last letters have been read.
      <Finale ending={ending}/>
    } else {
      <Desk/>
    }
    if play.reading is some(night) {
      <Reading game={play.game} night={night} on.close={play.stop_reading()}/>
    }
    <toasts.ToastList/>
  </div>
}
