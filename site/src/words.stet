// How the page puts its numbers into words.
import ./rules/launch { Launch }

pub fn height(launch: Launch) -> Text { "{(launch.height * 1000).with_commas()} km" }
pub fn speed(launch: Launch) -> Text { "{tenths(launch.speed)} km/s" }

pub fn spin(launch: Launch) -> Text {
  if launch.spin == 0 { return "No spin" }
  way = if launch.spin > 0 { "forward" } else { "backward" }
  "{tenths(launch.spin.abs())} turns a day {way}"
}

fn tenths(count: Int) -> Text { "{count / 10}.{count % 10}" }
