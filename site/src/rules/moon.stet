// The moons that a player can choose from. They're all the same heap of pebbles, and differ only in
// what each layer is made of.
import random
import ./material { Material }
import ./vector { Vector }

pub const rock_count = 360

pub table Moon | label: Str   | description: Str {
  pearl        | "Pearl"      | "Deep ice round a small heart of clay."
  lychee       | "Lychee"     | "Soft ice round a heavy iron stone."
  bonbon       | "Bonbon"     | "A clay shell with a center of ice."
  apricot      | "Apricot"    | "Golden sulfur round a large iron pit."
  gobstopper   | "Gobstopper" | "Ice, sulfur, clay and iron, one inside another."
}

// The material of each rock, counting from the center outward.
pub table Moon.material_at(self, index: Int) -> Material {
  :pearl      | 0..=89    => :clay
  :pearl      | _         => :ice
  :lychee     | 0..=89    => :iron
  :lychee     | _         => :ice
  :bonbon     | 0..=139   => :ice
  :bonbon     | _         => :clay
  :apricot    | 0..=109   => :iron
  :apricot    | _         => :sulfur
  :gobstopper | 0..=39    => :iron
  :gobstopper | 40..=119  => :clay
  :gobstopper | 120..=229 => :sulfur
  :gobstopper | _         => :ice
}

pub fn Moon.count_of(self, material: Material) -> Int {
  claim result == range_list(0, rock_count).count(index => @material_at(index) == material)

  var count = 0
  for index in 0..rock_count {
    if @material_at(index) == material { count += 1 }
  }

  count
}

// A rock's place in the moon. Lengths are in planet radii, here and in all the rules.
pub data Pebble { offset: Vector, radius: F64 }

// The heap, from the center outward. It's packed when the page is built.
pub const pebbles: List<Pebble> = packed_heap()

const usual_radius = 0.0135
const golden_angle = 2.399963229728653

fn packed_heap() -> List<Pebble> {
  var heap = loose_heap()
  for round in 0..400 {
    // The squeeze eases off, so that the pebbles end up touching without overlapping.
    squeeze = max(0.0, 0.004 * (1.0 - F64(round) / 300.0))
    for edit pebble in heap { pebble.offset *= 1.0 - squeeze }
    push_apart(edit heap)
  }

  heap.sorted_by(pebble => pebble.offset.length())
}

// A sunflower's spiral. The sizes vary, or the heap would settle into a rigid crystal.
fn loose_heap() -> List<Pebble> {
  var rng = random.new(1), heap = List<Pebble>()
  for index in 0..rock_count {
    distance = 1.15 * usual_radius * (F64(index) + 0.5).sqrt()
    offset = Vector { x: distance }.turned(F64(index) * golden_angle)
    heap.push(Pebble { offset, radius: usual_radius * (0.85 + 0.45 * rng.float().powi(2)) })
  }

  heap
}

fn push_apart(edit heap: List<Pebble>) {
  for a in 0..heap.size {
    for b in 0..a {
      between = heap[b].offset - heap[a].offset
      overlap = heap[a].radius + heap[b].radius - between.length()
      if overlap <= 0.0 { continue }
      push = between * (overlap / 2.0 / between.length())
      heap[a].offset -= push
      heap[b].offset += push
    }
  }
}
