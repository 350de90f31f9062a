// Copying a link for a friend, from the workshop or the receipt.
import browser
import icons { Icon }
import widgets/toasts
import /site/src/session

// Like the workshop's choices, it's only marked as disabled during a hold.
pub view CopyLinkButton() {
  <button class="small" aria-disabled={session.link is none} on.click={share_frame()}>
    <Icon name={icons.link}/>
    "Copy link"
  </button>
}

action share_frame() {
  skip if running

  query = session.link?.query() else return
  link = link_to(query)
  await copy_or_show(link, link, "this frame")
}

// The page's address, with just this query.
pub fn link_to(query: Str) -> Text { "{window.location.origin}{window.location.pathname}?{query}" }

pub fn copy_or_show(message: Str, link: Str, what_it_brings: Str) {
  if await Clipboard.write(message) {
    toasts.show("Copied. The link brings {what_it_brings}.", kind: :success)
  } else {
    toasts.show("This browser wouldn't copy it. The link is {link}", kind: :error, duration: 0s)
  }
}
