// Sharing a piece by a link, and saying so when one has been opened.
import browser
import icons { Icon }
import widgets/toasts
import ../state/links
import ../state/studio

action copy_link() {
  skip if running

  link = "{window.location.origin}{window.location.pathname}#{studio.piece.code()}"
  if await Clipboard.write(link) {
    toasts.show("Copied a link to this piece.", kind: :success)
  } else {
    toasts.show("This browser wouldn't copy the link.", kind: :error)
  }
}

pub view ShareButton() {
  <button class="ghost" data-tip="Copy a link to this piece" on.click={copy_link()}>
    <Icon name={icons.link}/>"Share"
  </button>
}

pub view LinkNotice() {
  if links.linked is not none {
    <p class="notice" role="status">
      "This piece came from a link. If you change it, your own is set aside under Pieces. "
      <button class="link" on.click={links.leave()}>"Back to mine"</button>
    </p>
  } else if links.has_link {
    <p class="notice" role="status">
      "The piece in this link can't be read. The link may have been cut short. "
      <button class="link" on.click={links.leave()}>"Dismiss"</button>
    </p>
  }
}
