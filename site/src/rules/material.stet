// What rocks are made of. Density is relative to ice, and a denser clump withstands stronger tides.
pub table Material | adjective: Str | density: F64 {
  ice              | "icy"          | 1.0
  sulfur           | "golden"       | 1.3
  clay             | "red"          | 1.7
  iron             | "dark"         | 3.2
}

// The moon that a rock came from.
pub type Origin = first | second

// How many rocks there are of each material in some part of the sky, and how many of all those came
// from the second moon.
pub data Mix {
  ice: Size = 0,
  sulfur: Size = 0,
  clay: Size = 0,
  iron: Size = 0,
  from_second: Size = 0,
}

pub fn Mix.of(self, material: Material) -> Int {
  match material {
    :ice => @ice
    :sulfur => @sulfur
    :clay => @clay
    :iron => @iron
  }
}

pub fn Mix.from(self, origin: Origin) -> Int {
  match origin {
    :first => @total() - @from_second
    :second => @from_second
  }
}

pub fn Mix.add(edit self, material: Material, origin: Origin) {
  if origin == :second { @from_second += 1 }
  match material {
    :ice => @ice += 1
    :sulfur => @sulfur += 1
    :clay => @clay += 1
    :iron => @iron += 1
  }
}

pub fn Mix.total(self) -> Int {
  claim result == Material.all.sum(material => @of(material))

  @ice + @sulfur + @clay + @iron
}

// The material's share of the rocks. It's rounded down, so that it never shows a goal as reached
// too soon.
pub fn Mix.percent(self, material: Material) -> Int {
  claim if @total() > 0 {
    result * @total() <= 100 * @of(material) < (result + 1) * @total()
  }

  claim if @total() == 0 { result == 0 }
  claim 0 <= result <= 100

  // Rounding never fills or misses a goal that the exact share wouldn't.
  claim every goal in 1..=100 { (result >= goal) == @has_share(material, goal) }

  if @total() == 0 { 0 } else { 100 * @of(material) / @total() }
}

pub spec fn Mix.has_share(self, material: Material, percent: Int) -> Bool {
  opaque

  @total() > 0 and 100 * @of(material) >= percent * @total()
}

// The material that makes up at least half of the rocks. In a tie, it's the denser.
pub fn Mix.main_material(self) -> Material? {
  claim (result is none)
    == (@total() == 0 or every material: Material { 2 * @of(material) < @total() })
  claim if result is some(main) { 2 * @of(main) >= @total() }

  Material.all.last_where(material => @percent(material) >= 50)
}

expect Mix { ice: 899, iron: 101 }.percent(:ice) == 89
expect Mix {}.percent(:ice) == 0
expect Mix { ice: 5, iron: 5 }.main_material() == :iron
expect Mix { ice: 5, clay: 1, iron: 5 }.main_material() is none
