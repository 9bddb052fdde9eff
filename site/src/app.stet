import widgets/dialog
import widgets/toasts
import ./address
import ./night
import ./play
import ./questions
import ./views/cover { Cover }
import ./views/desk { Desk }
import ./views/finale { Finale }
import ./views/reading { Reading }
import ./views/share { BrowserCopier, Copier }

with Copier = BrowserCopier {}

// On any screen, a week is thrown away only once the player has said yes about that very telling.
claim before questions.replace_week(telling, _) {
  questions.may_replace_week(telling, _) returned true
}

view Page() {
  // Each day's new letters are at the top of the page.
  task show_top {
    restart on address.chosen, play.game.today

    Window.scroll_to("top")
  }

  <div id="top" class="light">
    if address.chosen is none {
      <Cover/>
    } else if play.game.ending() is some(ending) and night.being_read is none {
      // The ending waits until the last letters have been read.
      <Finale ending={ending}/>
    } else {
      <Desk key={address.telling}/>
    }
    if night.being_read is some(day) {
      <Reading game={play.game} night={day} on.close={night.stop_reading()}/>
    }
    <dialog.ConfirmDialog/>
    <toasts.ToastList/>
  </div>
}
