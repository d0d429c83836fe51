// Links to a test ride. Opening one never touches the player's own drawings.
import browser
import router
import widgets/toasts
import ../rules/drawing { Drawing }
import ../rules/link
import ./trial
import ./workshop

// Whether this is someone who was sent a bike, and has yet to draw one.
pub live is_guest =
  workshop.drawing.parts.is_empty() and trial.original?.drawing != workshop.drawing

pub fn open_link() {
  code = router.query("bike") else return

  // Otherwise every later reload would bring this ride back.
  router.replace("/")
  drawing = link.decode(code) else {
    toasts.show("That link is damaged, so its bike can’t be ridden.", kind: :warning)
    return
  }

  workshop.open(drawing.challenge)
  trial.start(drawing)
}

pub action copy_link(drawing: Drawing) {
  skip if running

  address = "{window.location.origin}/?bike={link.encode(drawing)}"
  if await Clipboard.write(address) {
    toasts.show("Link copied. Whoever opens it will see this ride.", kind: :success)
  } else {
    toasts.show(
      "This browser wouldn’t copy the link. Here it is: {address}",
      kind: :warning,
      duration: 0s,
    )
  }
}
