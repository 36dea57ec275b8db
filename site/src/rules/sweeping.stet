import ./calendar { Time }
import ./speck { Speck }

pub table Material | label: Str {
  clay             | "Potter's clay"
  chaff            | "Chaff"
  beads            | "Bead dust"
  ash              | "Hearth ash"
}

// Who swept what, and when. `yard` is the junction where it entered the drains.
pub data Source {
  house: Size,
  yard: Size,
  material: Material,
  day: Int,
  is_after_feast: Bool = false,
}

// The specks that went down a drain together. Those that are stuck are kept by their clogs.
pub data Sweeping {
  source: Source,
  size: Size,
  moving: List<Speck>,
  washed_out: Int = 0,
  // Only the proofs need to know which specks those were.
  in_river: ProofOnly<List<Speck>> = proof_only([]),
}

pub spec fn copies(specks: [Speck], number: Int) -> Int {
  specks.count(speck => speck.number == number)
}

// Counts as washed out the specks that are down to the river's level by `time`.
pub fn Sweeping.wash_out(edit self, time: Time) {
  claim @moving == (old @moving).filter(speck => speck.height_at(time) > 0)
  claim @moving.size + @washed_out == old (@moving.size + @washed_out)
  claim @in_river == old @in_river + (old @moving).filter(speck => speck.height_at(time) <= 0)
  claim @in_river.size - @washed_out == old (@in_river.size - @washed_out)
  claim every number: Size {
    copies(@moving, number) + copies(@in_river, number)
      == copies(old @moving, number) + copies(old @in_river, number)
  }

  claim @source == old @source and @size == old @size

  // Most sweepings are nowhere near the river, and looking costs less than rebuilding the list.
  if @moving.all(speck => speck.height_at(time) > 0) { return }
  staying = @moving.filter(speck => speck.height_at(time) > 0)
  @washed_out += @moving.size - staying.size
  @in_river = proof_only(@in_river + @moving.filter(speck => speck.height_at(time) <= 0))
  @moving = staying
}
