// The households are invented. Nobody can read the Indus script, so each is named for an emblem.
import ./geometry { Area, Point }
import ./sweeping { Material }

pub table Trade | label: Str    | waste: Material {
  potter        | "Potters"     | :clay
  miller        | "Millers"     | :chaff
  beadmaker     | "Bead makers" | :beads
  baker         | "Bakers"      | :ash
}

// Specks are swept from the `court`, starting at the junction `yard`, and leave by the `doorstep`.
pub data House {
  name: Text,
  trade: Trade,
  lane: Text,
  plot: Area,
  court: Area,
  doorstep: Point,
  yard: Size,
}

const emblems = """
  Heron Fig Gharial Ladle Zebu Lotus Arrow Hare Sesame Drum Tiger Reed Lamp Otter Barley Moon Crane
  Pipal Jar Rhino Loom Dove Melon Oar Jackal Cotton Star Turtle Neem Anvil Parrot Date Kite Ibex
  Lentil Rain Peacock Basket Cobra Mustard Sail Gazelle Acacia Ladder Frog Indigo Sun Buffalo Jujube
  Net Monkey Millet Bow Carp Tamarisk Spindle Owl Honey Cloud Elephant Ginger Yoke Crab Willow Flute
  Mongoose Almond Hook Stork Thorn Mirror Ram Poppy Knot Lizard Cedar Bell Quail Grape Sickle Dolphin
  Ember Plough Bee Palm Raft Squirrel Conch
  """

pub fn name_of(house: Size) -> Text { "{emblems.words().list()[house]} House" }
