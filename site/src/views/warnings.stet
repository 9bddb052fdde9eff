// What has gone wrong with the save or the address. Each screen makes room for this, so it never
// covers anything.
import router
import ../address
import ../links
import ../save
import ../tales/weaverbird/numbers { range_notice }

pub view Warnings() {
  <div class="warnings">
    if address.has_bad_number {
      <Warning text={range_notice} on.dismiss={router.replace("?")}/>
    }
    if links.has_bad_link {
      <Warning text="The link’s week couldn’t be read." on.dismiss={links.forget_link()}/>
    }
    if save.damage is some(report) {
      <Warning text={report} on.dismiss={save.dismiss_damage()}/>
    }
    if save.warns_of_failure {
      <Warning
        text="Your changes couldn't be saved on this device."
        on.dismiss={save.dismiss_failure()}
      />
    }
  </div>
}

view Warning(text: Str, on.dismiss) {
  <div role="alert">
    <p>{text}</p>
    <button on.click={on.dismiss()}>"Dismiss"</button>
  </div>
}
