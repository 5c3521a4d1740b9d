// What rocks are made of. Density is relative to ice, and a denser clump withstands stronger tides.
pub table Material | label: Str | adjective: Str | density: F64 {
  ice              | "Ice"      | "icy"          | 1.0
  sulfur           | "Sulfur"   | "golden"       | 1.3
  clay             | "Clay"     | "red"          | 1.7
  iron             | "Iron"     | "dark"         | 3.2
}
