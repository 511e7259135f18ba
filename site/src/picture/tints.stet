// How each hue looks. Each also has a mark, for those who can't tell the colors apart.
import ../rules/board { Hue }

pub data Color { red: F64, green: F64, blue: F64 }

pub const white = Color { red: 255.0, green: 255.0, blue: 255.0 }
pub const night = Color { red: 14.0, green: 12.0, blue: 44.0 }

// A mark is an SVG path that reaches about 10 units from the origin.
pub table Tint | red: F64 | green: F64 | blue: F64 | mark: Str {
  gold         | 255.0    | 203.0      | 92.0      | "M-7.5 0a7.5 7.5 0 1 0 15 0a7.5 7.5 0 1 0-15 0"
  rose         | 255.0    | 112.0      | 166.0     | "M0 9C-15-1-6-13 0-4C6-13 15-1 0 9"
  sky          | 77.0     | 184.0      | 255.0     | "M0-10L8 0L0 10L-8 0Z"
  mint         | 92.0     | 232.0      | 170.0     | "M0-9L9 7H-9Z"
  violet       | 168.0    | 128.0      | 255.0     | "M0-10L3-3L10-3L4 2L6 9L0 5L-6 9L-4 2L-10-3L-3-3Z"
}

pub fn of(hue: Hue) -> Tint { Tint.all[hue] }

pub fn Tint.color(self) -> Color { Color { red: @red, green: @green, blue: @blue } }

pub fn Color.mixed(self, other: Color, amount: F64) -> Color {
  Color {
    red: @red + (other.red - @red) * amount,
    green: @green + (other.green - @green) * amount,
    blue: @blue + (other.blue - @blue) * amount,
  }
}

pub fn Color.css(self, opacity: F64 = 1.0) -> Text {
  "rgb({@red.round()} {@green.round()} {@blue.round()} / {opacity})"
}
