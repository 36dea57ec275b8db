import ../rules/sweeping { Material }

pub data Color { red: u8, green: u8, blue: u8 }

pub fn Color.css(self) -> Text { "rgb({@red} {@green} {@blue})" }

// style.css has the same four colors.
pub table of(material: Material) -> Color {
  :clay  => Color { red: 206, green: 58, blue: 32 }
  :chaff => Color { red: 238, green: 172, blue: 0 }
  :beads => Color { red: 24, green: 102, blue: 204 }
  :ash   => Color { red: 38, green: 32, blue: 36 }
}

pub const paper = "#faf4e6"
pub const sand = "#ecdcb9"
pub const brick = "#c98f68"
pub const dark_brick = "#a86a48"
pub const paving = "#e9c8a4"
pub const water = "#e3f3ee"
pub const deep_water = "#86c5c1"
pub const shadow = "rgb(110 70 40 / 0.22)"
pub const ink = "#33241c"
