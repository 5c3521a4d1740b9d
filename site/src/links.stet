// Links that set up a launch. A launch always gives the same flight, so a friend sees what you saw.
import browser
import router
import widgets/toasts
import ./game
import ./rules/launch { Launch }
import ./rules/order { Order }
import ./rules/portrait { Portrait }

pub fn copy_link(portrait: Portrait) {
  here = window.location.origin + window.location.pathname
  if await Clipboard.write("{here}?order={portrait.order.name}&launch={portrait.launch.code()}") {
    toasts.show("Link copied. It sets up this same flight.", kind: :success)
  } else {
    toasts.show("This browser wouldn't copy the link.", kind: :error)
  }
}

// Sets up the launch in the page's address, if it has one. With no order, it's for free play.
pub fn follow() {
  (name, code) = (router.query("order"), router.query("launch"))
  if name is none and code is none { return }
  shared = Launch.from_code(code else "") else {
    toasts.show("That link is damaged, so its launch couldn't be set up.", kind: :warning)
    return
  }

  order = Order.from_name(name else Order.free_play.name)
  if order is none {
    toasts.show(
      "That link's order is damaged, so its launch is set up in free play.",
      kind: :warning,
    )
  }

  game.set_up(order else :free_play, shared, none)
}
