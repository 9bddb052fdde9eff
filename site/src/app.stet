import widgets/toasts
import ./play
import ./views/desk { Desk }
import ./views/reading { Reading }

view Page() {
  <div class="light">
    <Desk/>
    if play.reading is some(night) {
      <Reading game={play.game} night={night} on.close={play.stop_reading()}/>
    }
    <toasts.ToastList/>
  </div>
}
