// Links that set up a launch, or two. They always give the same flight, so a friend sees what you
// saw.
import browser
import router
import widgets/toasts
import ./game
import ./rules/launch { Launch }
import ./rules/order { Order }
import ./rules/portrait { Portrait }

pub fn copy_link(portrait: Portrait) {
  here = window.location.origin + window.location.pathname
  var link = "{here}?order={portrait.order.name}&launch={portrait.launch.code()}"
  if portrait.second is some(second) { link += "&second={second.code()}" }
  if await Clipboard.write(link) {
    toasts.show("Link copied. It sets up this same flight.", kind: :success)
  } else {
    toasts.show("This browser wouldn't copy the link.", kind: :error)
  }
}

// Sets up the launches in the page's address, if it has any. With no order, they're for free play.
pub fn follow() {
  (name, code) = (router.query("order"), router.query("launch"))
  if name is none and code is none and router.query("second") is none { return }
  shared = first_launch_of(code else "") else {
    toasts.show("That link is damaged, so its launch couldn't be set up.", kind: :warning)
    return
  }

  order = Order.from_name(name else Order.free_play.name)
  if order is none {
    toasts.show(
      "That link's order is damaged, so its launch is set up in free play.",
      kind: :warning,
    )
  }

  second = Launch.from_code(router.query("second") else "")
  if second is none and has_trace_of_second(window.location.search) {
    toasts.show(
      "That link's second launch is damaged, so only its first is set up.",
      kind: :warning,
    )
  }

  var chosen = order else :free_play
  if second is not none and not chosen.allows_second_moon() {
    toasts.show("{chosen.title} takes one moon, so that link has opened in free play.")
    chosen = :free_play
  }

  game.set_up(chosen, shared, second)
}

// Only a second moon can be delayed.
fn first_launch_of(code: Str) -> Launch? {
  first = try Launch.from_code(code)
  if first.delay == 0 { first } else { none }
}

// A link can be cut, or lose a character, in the word "second" as well as in the launch after it.
fn has_trace_of_second(query: Str) -> Bool {
  query.split('&').list().any(part => {
    (name, value) = part.cut('=')
    if name.ends_with("launch") or name.is_empty() { return false }
    name.contains("second")
      or (value is none and "second".starts_with(name))
      or Launch.from_code(value else "") is not none
  })
}
