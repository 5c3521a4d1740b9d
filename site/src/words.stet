// How the page puts its numbers into words.
import ./rules/launch { Launch }
import ./rules/material { Material, Mix }

pub fn height(launch: Launch) -> Text { "{(launch.height * 1000).with_commas()} km" }
pub fn speed(launch: Launch) -> Text { "{tenths(launch.speed)} km/s" }

pub fn spin(launch: Launch) -> Text {
  if launch.spin == 0 { return "No spin" }
  way = if launch.spin > 0 { "forward" } else { "backward" }
  "{tenths(launch.spin.abs())} turns a day {way}"
}

fn tenths(count: Int) -> Text { "{count / 10}.{count % 10}" }

pub fn launch(sent: Launch) -> Text {
  "{sent.moon.label}, passing at {height(sent)}. {speed(sent)}, {spin(sent).lower_ascii()}."
}

pub fn time(hour: Int) -> Text { "Day {hour / 24 + 1} of 7, {(hour % 24).zero_pad(2)}:00" }

pub fn mix(rocks: Mix) -> Text {
  present = Material.all.filter(material => rocks.of(material) > 0)
  if present.is_empty() { return "No rocks" }
  present.map(material => "{rocks.of(material)} {material.name}").join(", ")
}

expect time(49) == "Day 3 of 7, 01:00"
expect mix(Mix { ice: 4, iron: 1 }) == "4 ice, 1 iron"
