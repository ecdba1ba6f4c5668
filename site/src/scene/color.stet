// Colors, and how each symbol looks.
import ../rules/stone { Symbol }

pub data Color { red: F64, green: F64, blue: F64 }
pub Color is vector

pub fn rgb(red: F64, green: F64, blue: F64) -> Color { Color { red, green, blue } }

pub fn Color.mixed(self, other: Color, share: F64) -> Color { self + (other - self) * share }

pub fn Color.css(self, alpha: F64 = 1.0) -> Text {
  "rgb({@red.round()} {@green.round()} {@blue.round()} / {alpha.to_fixed(3)})"
}

pub const night = rgb(11.0, 16.0, 20.0)
pub const shadow = rgb(30.0, 20.0, 18.0)
pub const sandstone = rgb(206.0, 172.0, 124.0)
pub const clay = rgb(166.0, 128.0, 96.0)
pub const basalt = rgb(84.0, 80.0, 82.0)
pub const brass = rgb(240.0, 190.0, 88.0)
pub const ember = rgb(255.0, 122.0, 56.0)
pub const jade = rgb(95.0, 208.0, 180.0)
pub const daylight = rgb(255.0, 246.0, 214.0)

pub table color_of(symbol: Symbol) -> Color {
  :leaf => rgb(104.0, 186.0, 108.0)
  :moon => rgb(112.0, 176.0, 232.0)
  :sun  => rgb(250.0, 188.0, 52.0)
  :eye  => rgb(178.0, 132.0, 226.0)
  :peak => rgb(228.0, 98.0, 82.0)
}

// An SVG path to stroke, which reaches 10 units from its middle.
pub table outline_of(symbol: Symbol) -> Literal {
  :leaf => "M-6 6C-9-4-1-8 8-8C8 1 4 9-6 6M-9 9L2-2"
  :moon => "M1-8.5A8.5 8.5 0 1 0 8 3A7 7 0 0 1 1-8.5Z"
  :sun  => "M4 0A4 4 0 1 1-4 0A4 4 0 1 1 4 0M0-8V-10M0 8V10M8 0H10M-8 0H-10M6-6L7-7M-6 6L-7 7M6 6L7 7M-6-6L-7-7"
  :eye  => "M-10 0Q0-12 10 0Q0 12-10 0ZM1.2 0A1.2 1.2 0 1 1-1.2 0A1.2 1.2 0 1 1 1.2 0"
  :peak => "M-10 7L-3-8L1 0L4-4L10 7Z"
}

// A number from 0 to 1 that looks random, but is the same on every frame.
pub fn noise(a: Int, b: Int) -> F64 {
  wave = (F64(a) * 12.9898 + F64(b) * 78.233 + 4.1).sin() * 43758.5453
  wave - wave.floor()
}
