// The link to the week that's on the desk, to select or to copy.
import browser
import icons { Icon }
import widgets/dialog
import ../links

// A test can't make the browser's own clipboard refuse, so it's reached through this.
pub port Copier {
  write(text: Text) within forever -> copied | refused
}

pub data BrowserCopier {}

pub BrowserCopier is Copier {
  fn write(self, text: Text) -> Copier.write {
    if await Clipboard.write(text) { :copied } else { :refused }
  }
}

pub view ShareDialog(on.close) {
  var site = window.origin
  live link = links.link_to_desk(@site)

  // Another tab can change the week, and what was copied is then no longer the link that's shown.
  var copied: (Text, Bool)? = none

  fn copy_link() {
    shown = @link
    has_worked = (await Copier.write(shown)) is :copied
    @copied = (shown, has_worked)
  }

  <dialog.Dialog aria-label="Share this week" on.close={on.close()}>
    <h2>"Share this week"</h2>
    <p>
      "Whoever opens this link gets your letters just as they stand, and can play on from there."
    </p>
    <textarea readonly aria-label="Link to this week" value={@link}></textarea>
    <p role="status">
      if @copied is some((text, has_worked)) and text == @link {
        if has_worked {
          "Copied the link."
        } else {
          "The browser wouldn’t copy the link. Select it, and copy it yourself."
        }
      }
    </p>
    <footer>
      <button class="primary" autofocus on.click={await copy_link()}>
        <Icon name={icons.clipboard_copy}/>"Copy link"
      </button>
      <button on.click={on.close()}>"Close"</button>
    </footer>
  </dialog.Dialog>
}
