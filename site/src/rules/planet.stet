// The planets differ only in the colors of their clouds. They all pull alike.
pub table Planet | label: Str | pale: Int | deep: Int {
  tansy          | "Tansy"    | 0xf7e3b5  | 0xb97f45
  halcyon        | "Halcyon"  | 0xc9f2ee  | 0x2f8a9c
  mallow         | "Mallow"   | 0xf8d9e2  | 0xa65a86
  juniper        | "Juniper"  | 0xdcefc8  | 0x47825f
  vesper         | "Vesper"   | 0xb9c8ff  | 0x3443a8
  sorrel         | "Sorrel"   | 0xffd9b8  | 0xb0482f
  thistle        | "Thistle"  | 0xe6d8ff  | 0x6c4fb0
  cinder         | "Cinder"   | 0xe4e1dc  | 0x62616e
  marlin         | "Marlin"   | 0xbfe6ff  | 0x2268b0
  quince         | "Quince"   | 0xfdf3c4  | 0xa89540
  damson         | "Damson"   | 0xe9c4f0  | 0x6e2f7d
  clover         | "Clover"   | 0xe4f7b0  | 0x5c8f2a
  garnet         | "Garnet"   | 0xffc7c2  | 0x8f2438
}
