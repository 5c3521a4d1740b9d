// The record of a finished flight, from which its picture is drawn.
import json { Json }
import ./census { Census, Speck }
import ./launch { Launch }
import ./moon { rock_count }
import ./order { Order }

// A portrait that was saved with a rock missing, added or changed is refused when it's read.
pub data Portrait { order: Order, launch: Launch, specks: List<Speck>, taken: Moment }
  where has_every_rock(launch, specks)

pub Portrait is Json

fn has_every_rock(launch: Launch, specks: [Speck]) -> Bool {
  specks.map(speck => speck.material) == List.filled_by(rock_count, i => launch.moon.material_at(i))
}

pub fn Portrait.census(self) -> Census { Census.of(@specks) }

// Sending the same launch for the same order gives the same portrait, so it has the same name.
pub fn Portrait.name(self) -> Text { "{@order.name}-{@launch.code()}" }
