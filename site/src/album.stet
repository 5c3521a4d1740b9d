// The portraits of all the player's flights. They're kept in the browser.
import storage
import widgets/toasts
import ./rules/portrait { Portrait }

live saved = storage.records<Portrait>("portraits")

// The newest comes first.
pub live portraits = @saved.all.values().sorted_by(portrait => -portrait.taken.ms())

// These were damaged, or saved by another version of the page. They're left as they are.
pub live unreadable_count = @saved.unreadable.size

pub live is_loading = @saved.is_loading

// The browser won't let the saved portraits be read, so `portraits` has only this visit's.
pub live is_refused = @saved.is_unavailable

pub fn keep(portrait: Portrait) { @saved.set(portrait.name(), portrait) }

pub action discard(portrait: Portrait) {
  overlap if running

  @saved.remove(portrait.name())
  if await toasts.show_with_button("Portrait deleted", "Undo") { keep(portrait) }
}
