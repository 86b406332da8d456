// Passes a layout to a friend in a link.
import browser
import router
import widgets/toasts
import ./rules/link
import ./workshop

// If the browser won't copy it, this waits on a notice that gives the link. So the next press takes
// that notice away.
pub action copy_link() {
  restart if running

  here = "{window.location.origin}{window.location.pathname}"
  address = "{here}?rails={link.write(workshop.lane, workshop.layout)}"
  if await Clipboard.write(address) {
    toasts.show("A link to these rails is on your clipboard.", kind: :success)
  } else {
    notice = "This browser wouldn't copy the link. It's {address}"
    _ = await toasts.show_with_button(notice, "Done", duration: 0s)
  }
}

// The link is taken out of the address once it's read, so that a reload doesn't undo later changes.
pub fn follow_link() {
  code = router.query("rails") else return
  router.replace("/")
  if link.read(code) is some((lane, layout)) {
    workshop.borrow(lane, layout)
  } else {
    toasts.show("That link's rails couldn't be read.", kind: :warning)
  }
}
