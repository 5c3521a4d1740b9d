// Which orders the player has filled. It's kept in the browser.
import json { Json }
import storage
import ./rules/order { Order }

data Progress { filled: List<Order> = [] }
Progress is Json

live saved = storage.slot("progress", Progress {})

pub live filled = order.commissions.filter(it => @saved.value.filled.has(it))

pub fn mark_filled(done: Order) {
  @saved.change(it => if not it.filled.has(done) { it.filled.push(done) })
}
