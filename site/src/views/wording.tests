import ../rules/diary { Share }
import ../rules/helpers { north_yard, source, south_yard }

test "a stripe is put down to the house with most in it, even if that took two sweepings" {
  stripe = Stripe {
    from: 0,
    to: 100,
    arrived: 0,
    shares: [
      Share { source: source(north_yard, material: :clay), count: 40 },
      Share { source: source(south_yard), count: 35 },
      Share { source: source(south_yard, day: 2), count: 25 },
    ],
  }

  expect sweepers(stripe) == "Fig House and 1 other"
  expect title(stripe) == "Hearth ash and potter's clay"
}

test "a clod says what broke it away" {
  expect story_of(:clod(:pluck(:die))).starts_with("It broke away when the clay die came out.")
  expect story_of(:clod(:rake)).starts_with("It broke away when a stripe was raked out.")
}
