// The button that copies a crown's link.
import browser
import icons { Icon }
import widgets/dialog
import widgets/toasts
import ./commissions { Commission }
import ./link

// The clipboard is behind a port so that a test can have it refuse.
pub port Copier {
  put(text: Str) within 5s -> copied | refused
}

pub data BrowserCopier {}

pub BrowserCopier is Copier {
  fn put(self, text: Str) -> Copier.put {
    if await Clipboard.write(text) { :copied } else { :refused }
  }
}

pub view CopyLink(commission: Commission, ...button) {
  // The link that the browser wouldn't copy.
  var refused: Text? = none

  action copy_link() {
    skip if running

    path = Window.address().cut('#').0.cut('?').0
    whole = "{window.origin}{path}{link.address(commission.id, commission.title)}"
    if await Copier.put(whole) is :copied {
      toasts.show("Link copied.", kind: :success, duration: 3s)
    } else {
      @refused = whole
    }
  }

  <button type="button" on.click={copy_link()} ...>
    <Icon name={icons.link}/><span>"Copy link"</span>
  </button>
  if @refused is some(whole) {
    <dialog.Dialog class="refused" aria-label="The link" on.close={@refused = none}>
      <label>
        "This browser wouldn't copy the link, so here it is."
        <textarea readonly autofocus value={whole} on.mount={element.select()}></textarea>
      </label>
      <div class="choices">
        <button type="button" class="primary" on.click={@refused = none}>"Done"</button>
      </div>
    </dialog.Dialog>
  }
}
