// Links that set up a launch. A launch always gives the same flight, so a friend sees what you saw.
import browser
import router
import widgets/toasts
import ./game
import ./rules/launch { Launch }
import ./rules/order { Order }
import ./rules/portrait { Portrait }

pub fn copy_link(portrait: Portrait) {
  here = window.location.origin + window.location.pathname
  if await Clipboard.write("{here}?order={portrait.order.name}&launch={portrait.launch.code()}") {
    toasts.show("Link copied. It sets up this same flight.", kind: :success)
  } else {
    toasts.show("This browser wouldn't copy the link.", kind: :error)
  }
}

// Sets up the launch in the page's address, if it has one.
pub fn follow() {
  code = router.query("launch") else return
  if Launch.from_code(code) is some(shared) {
    game.set_up(Order.from_name(router.query("order") else "") else :free_play, shared)
  } else {
    toasts.show("That link is damaged, so its launch couldn't be set up.", kind: :warning)
  }
}
