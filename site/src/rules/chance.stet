// Chance that comes out the same on every visit, so that everyone sees the same city.

// A number below `sides` that depends only on the seeds.
pub fn roll(sides: u16, first: Int, second: Int, third: Int = 0) -> Size {
  mixed = mix(mix(mix(u32.wrap(first)) +% u32.wrap(second)) +% u32.wrap(third))
  mixed % u32(sides)
}

// The same, spread evenly from `low` to `high`.
pub fn between(low: F64, high: F64, first: Int, second: Int, third: Int = 0) -> F64 {
  low + (high - low) * F64(roll(10_000, first, second, third)) / 10_000.0
}

fn mix(seed: u32) -> u32 {
  var bits = seed +% 0x9e3779b9
  bits = (bits ^ (bits >> 16)) *% 0x21f0aaad
  bits = (bits ^ (bits >> 15)) *% 0x735a2d97
  bits ^ (bits >> 15)
}

test "each face of a die comes up about as often" {
  var counts = [0; 6]
  for throw in 0..6000 { counts[roll(6, 7, throw)] += 1 }
  expect counts.all(count => 900 < count < 1100)
}
