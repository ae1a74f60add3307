// Each part runs from 0 to 255.
pub data Color { red: F64, green: F64, blue: F64 }
pub Color is vector

pub fn hex(code: Int) -> Color {
  Color { red: F64((code >> 16) & 255), green: F64((code >> 8) & 255), blue: F64(code & 255) }
}

pub fn Color.toward(self, other: Color, share: F64) -> Color { self + (other - self) * share }
pub fn Color.darker(self, share: F64) -> Color { self * (1.0 - share) }

pub fn Color.css(self, alpha: F64 = 1.0) -> Text {
  "rgb({@red.round()} {@green.round()} {@blue.round()} / {alpha.round_to(3)})"
}

expect hex(0x102030).toward(hex(0x304050), 0.5).css(alpha: 0.25) == "rgb(32 48 64 / 0.25)"
