import ../rules/sweeping { Material }

pub data Color { red: u8, green: u8, blue: u8 }

pub fn Color.css(self) -> Text { "rgb({@red} {@green} {@blue})" }

// Mixes in this share of white, or of black if it's negative.
pub fn Color.lightened(self, by: F64) -> Color {
  Color { red: lighten(@red, by), green: lighten(@green, by), blue: lighten(@blue, by) }
}

fn lighten(level: u8, by: F64) -> u8 {
  u8((F64(level) * (1.0 - by.abs()) + 255.0 * max(by, 0.0)).to_int_clamped(0, 255))
}

// style.css has the same four colors.
pub table of(material: Material) -> Color {
  :clay  => Color { red: 206, green: 58, blue: 32 }
  :chaff => Color { red: 238, green: 172, blue: 0 }
  :beads => Color { red: 24, green: 102, blue: 204 }
  :ash   => Color { red: 38, green: 32, blue: 36 }
}

pub const paper = "#faf4e6"
pub const sand = "#ecdcb9"
pub const brick = "#c98f68"
pub const dark_brick = "#a86a48"
pub const paving = "#e9c8a4"
pub const water = "#e3f3ee"
pub const deep_water = "#86c5c1"
pub const shadow = "rgb(110 70 40 / 0.22)"
