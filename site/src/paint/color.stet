import ../rules/material { Material }

// Each part runs from 0 to 255.
pub data Color { red: F64 = 0.0, green: F64 = 0.0, blue: F64 = 0.0 }
pub Color is vector

pub const white = hex(0xffffff)
pub const space = hex(0x070914)
pub const gold = hex(0xf2c879)

pub fn hex(code: Int) -> Color {
  Color { red: F64(code >> 16), green: F64((code >> 8) & 255), blue: F64(code & 255) }
}

pub fn Color.toward(self, other: Color, amount: F64) -> Color { self + (other - self) * amount }

pub fn Color.css(self, alpha: F64 = 1.0) -> Text {
  "rgb({@red.round()} {@green.round()} {@blue.round()} / {alpha.to_fixed(3)})"
}

// style.css gives the same colors to the materials' bars and labels.
pub table of_material(material: Material) -> Color {
  :ice    => hex(0xbfe9ff)
  :sulfur => hex(0xf6d04d)
  :clay   => hex(0xe8704a)
  :iron   => hex(0x6d6296)
}

expect hex(0x10ff00).toward(white, 0.5).css(alpha: 0.25) == "rgb(136 255 128 / 0.250)"
