// Which orders the player has filled. It's kept in the browser.
import json { Json }
import storage
import ./rules/order { Order }
import ./rules/portrait { Portrait }

data Progress { filled: List<Order> = [] }
Progress is Json

// Each mark is saved twice. The slot is there as soon as the page opens, and has the marks of
// earlier versions, but a crash or another tab can undo a save. The records outlast both.
live saved = storage.slot("progress", Progress {})
live marks = storage.records<Order>("filled")

pub live filled =
  order.commissions.filter(it => @saved.value.filled.has(it) or @marks.all.has(it.name))

pub fn mark_filled(portrait: Portrait) {
  proved require portrait.order.is_filled_by(portrait.census())

  done = portrait.order
  @marks.set(done.name, done)
  @saved.change(it => if not it.filled.has(done) { it.filled.push(done) })
}
