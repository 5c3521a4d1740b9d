// The record of a finished flight, from which its picture is drawn.
import json { Json }
import ./census { Census, Speck }
import ./launch { Launch, material_at, origin_at, rocks_sent }
import ./order { Order }

// A portrait that was saved with a rock missing, added or changed is refused when it's read. So is
// one that has too many moons for its order, or too few, and one whose first moon has a delay.
pub data Portrait {
  order: Order,
  launch: Launch,
  second: Launch? = none,
  specks: List<Speck>,
  taken: Moment,
}
  where has_every_rock(launch, second, specks)
    and order.has_result(second is not none)
    and launch.delay == 0

pub Portrait is Json

fn has_every_rock(launch: Launch, second: Launch?, specks: [Speck]) -> Bool {
  specks.map(speck => (speck.material, speck.origin))
    == List.filled_by(rocks_sent(second), i => (material_at(i, launch, second), origin_at(i)))
}

pub fn Portrait.census(self) -> Census { Census.of(@specks) }

// Sending the same launches for the same order gives the same portrait, so it has the same name.
pub fn Portrait.name(self) -> Text {
  first = "{@order.name}-{@launch.code()}"
  if @second is some(second) { "{first}-{second.code()}" } else { first }
}
