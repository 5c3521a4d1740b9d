// How the page puts its numbers into words.
import ./rules/census { Census }
import ./rules/launch { Launch }
import ./rules/material { Material, Mix }
import ./rules/order { Order }
import ./rules/wish { Measure, Wish }

pub fn height(launch: Launch) -> Text { "{(launch.height * 1000).with_commas()} km" }
pub fn speed(launch: Launch) -> Text { "{tenths(launch.speed)} km/s" }

pub fn spin(launch: Launch) -> Text {
  if launch.spin == 0 { return "No spin" }
  way = if launch.spin > 0 { "forward" } else { "backward" }
  "{tenths(launch.spin.abs())} turns a day {way}"
}

pub fn delay(launch: Launch) -> Text {
  if launch.delay == 0 { "No delay" } else { launch.delay.with_noun("hour", "hours") }
}

fn tenths(count: Int) -> Text { "{count / 10}.{count % 10}" }

pub fn launch(sent: Launch) -> Text {
  aim = "{sent.moon.label}, passing at {height(sent)}. {speed(sent)}, {spin(sent).lower_ascii()}."
  if sent.delay == 0 { aim } else { "{aim} Delayed {delay(sent)}." }
}

// A line for each moon that was sent.
pub fn launches(first: Launch, second: Launch?) -> List<Text> {
  later = second else return [launch(first)]
  ["First: {launch(first)}", "Second: {launch(later)}"]
}

pub fn time(hour: Int) -> Text { "Day {hour / 24 + 1} of 7, {(hour % 24).zero_pad(2)}:00" }

pub fn wait(hours: Int) -> Text {
  if hours == 0 { return "The second moon didn't have to wait." }
  "The second moon waited {hours.with_noun("hour", "hours")} for its start to clear."
}

pub fn origins(rocks: Mix) -> Text {
  "{rocks.from(:first)} from the first moon, {rocks.from(:second)} from the second"
}

pub fn mix(rocks: Mix) -> Text {
  present = Material.all.filter(material => rocks.of(material) > 0)
  if present.is_empty() { return "No rocks" }
  present.map(material => "{rocks.of(material)} {material.name}").join(", ")
}

pub fn tally(census: Census) -> Text {
  "{census.ring.total()} in the ring, {census.in_moonlets()} in moonlets, "
    + "{census.fallen.total()} fallen, {census.escaped.total()} escaped"
}

pub fn wish(wanted: Wish) -> Text {
  if wanted == Wish(:moonlets, :exactly(0)) { return "No moonlets" }
  (bound, count) = match wanted.goal {
    :at_least(least) => ("at least", least)
    :at_most(most) => ("at most", most)
    :exactly(number) => ("exactly", number)
  }

  amount = "{bound} {count}"
  capitalized(match wanted.measure {
    :ring_rocks => "a ring of {amount} rocks"
    :ring_share(material) => "a ring that's {amount}% {material.name}"
    :ring_rarest_share => "{amount}% of each material in it"
    :moonlets => "{bound} {count.with_noun("moonlet", "moonlets")}"
    :moonlet_share(material) => "a moonlet that's {amount}% {material.name}"
    :largest_moonlet => "a moonlet of {amount} rocks"
    :moonlet_blend => "a moonlet with {amount} rocks from each moon"
    :fallen => "{amount} rocks fallen"
    :escaped => "{amount} rocks escaped"
    :lost => "{amount} rocks fallen or escaped"
  })
}

pub fn reading(measure: Measure, census: Census) -> Text {
  is_share = measure is :ring_share(_) | :ring_rarest_share | :moonlet_share(_)
  "{measure.read(census)}{if is_share { "%" } else { "" }}"
}

pub fn outcome(order: Order, census: Census, is_second_moon: Bool) -> Text {
  if order == :free_play {
    return if is_second_moon { "Another week later" } else { "One week later" }
  }

  if order.is_filled_by(census) { return "Order filled" }
  "Not yet: {order.wishes().count(it => it.is_met(census))} of {order.wishes().size} met"
}

// A title for a result, such as "An icy ring with one dark moonlet".
pub fn caption(census: Census) -> Text {
  capitalized(match (ring_phrase(census.ring), moonlet_phrase(census.moonlets_by_size())) {
    (some(ring), some(moonlets)) => "{ring} with {moonlets}"
    (some(ring), none) => ring
    (none, some(moonlets)) => "{moonlets} and no ring"
    (none, none) => "an empty sky"
  })
}

fn ring_phrase(ring: Mix) -> Text? {
  if ring.total() == 0 { return none }
  if ring.total() < 20 { return "a trace of {hue(ring)} ring" }
  if ring.total() < 80 { return "a thin {hue(ring)} ring" }
  if ring.total() >= 230 { return "a rich {hue(ring)} ring" }
  if ring.main_material() == :ice { "an icy ring" } else { "a {hue(ring)} ring" }
}

const number_names = ["one", "two", "three", "four", "five", "six", "seven", "eight", "nine"]

fn moonlet_phrase(moonlets: [Mix]) -> Text? {
  largest = try moonlets.first()
  if moonlets.size == 1 { return "one {hue(largest)} moonlet" }
  count = if moonlets.size <= 9 { "{number_names[moonlets.size - 1]}" } else { "{moonlets.size}" }
  if moonlets.all(it => hue(it) == hue(largest)) { return "{count} {hue(largest)} moonlets" }
  "{count} moonlets"
}

fn hue(rocks: Mix) -> Text {
  rocks.main_material().map(it => "{it.adjective}") else "speckled"
}

fn capitalized(phrase: Str) -> Text { phrase[..1].upper_ascii() + phrase[1..] }
