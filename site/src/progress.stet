// Which orders the player has filled. It's kept in the browser.
import json { Json }
import storage
import ./rules/order { Order }
import ./rules/portrait { Portrait }

data Progress { filled: List<Order> = [] }
Progress is Json

live saved = storage.slot("progress", Progress {})

pub live filled = order.commissions.filter(it => @saved.value.filled.has(it))

pub fn mark_filled(portrait: Portrait) {
  proved require portrait.order.is_filled_by(portrait.census())

  done = portrait.order
  @saved.change(it => if not it.filled.has(done) { it.filled.push(done) })
}
