// What has gone wrong with the save. Each screen makes room for this, so it never covers anything.
import ../play

pub view Warnings() {
  <div class="warnings">
    if play.damage is some(report) {
      <div role="alert">
        <p>{report}</p>
        <button on.click={play.dismiss_damage()}>"Dismiss"</button>
      </div>
    }
  </div>
}
