// The things that get lost. Each is of a kind that has been dug up at Mohenjo-daro.

pub table Thing | label: Str         | story: Str {
  wheel         | "Toy cart's wheel" | "It came off at full speed, and the cart went on without it."
  seal          | "Unicorn seal"     | "A merchant's cord wore through. He has accused three people so far."
  die           | "Clay die"         | "Thrown too hard by someone who was losing. It landed on five."
  whistle       | "Bird whistle"     | "It was blown for three days running. Nobody saw who dropped it."
  bangle        | "Shell bangle"     | "It was a size too large, and her hands were wet."
  comb          | "Ivory comb"       | "Borrowed from a sister, who hasn't been told."
  bead          | "Carnelian bead"   | "Two weeks to drill, and a moment to roll off the bench."
  weight        | "Chert weight"     | "The grain seller has been guessing ever since."
}

// What's blamed for breaking some old silt loose: the latest rake, or pluck of a thing, that freed
// it. Plucking a clod doesn't count.
pub type Upset = pluck(Thing) | rake

// What a clog began with. A clod is a lump of a clog that was further upstream, and only its specks
// can say what upset that.
pub type Cause = lost(Thing) | clod
