import widgets/toasts
import ./play
import ./views/desk { Desk }
import ./views/finale { Finale }
import ./views/reading { Reading }

view Page() {
  <div class="light">
    // The ending waits until the last letters have been read.
    if play.game.ending() is some(ending) and play.reading is none {
      <Finale ending={ending}/>
    } else {
      <Desk/>
    }
    if play.reading is some(night) {
      <Reading game={play.game} night={night} on.close={play.stop_reading()}/>
    }
    <toasts.ToastList/>
  </div>
}
