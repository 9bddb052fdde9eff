import widgets/dialog
import widgets/toasts
import ./play
import ./views/cover { Cover }
import ./views/desk { Desk }
import ./views/finale { Finale }
import ./views/reading { Reading }
import ./views/share { BrowserCopier, Copier }

with Copier = BrowserCopier {}

// On any screen, a week is thrown away only once the player has said yes about that very telling.
claim before play.throw_away(telling, _) { play.may_throw_away(telling, _) returned true }

view Page() {
  // Each day's new letters are at the top of the page.
  task show_top {
    restart on play.chosen, play.game.today

    Window.scroll_to("top")
  }

  <div id="top" class="light">
    if play.chosen is none {
      <Cover/>
    } else if play.game.ending() is some(ending) and play.reading is none {
      // The ending waits until the last letters have been read.
      <Finale ending={ending}/>
    } else {
      <Desk key={play.telling}/>
    }
    if play.reading is some(night) {
      <Reading game={play.game} night={night} on.close={play.stop_reading()}/>
    }
    <dialog.ConfirmDialog/>
    <toasts.ToastList/>
  </div>
}
