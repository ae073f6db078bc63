import big

fn rounded(shares: [Int], per_cent: Int) -> List<Int> {
  exact = shares.map(share => big.Integer.from_int(share))
  to_cents(exact, big.Integer.from_int(per_cent), shares.sum() / per_cent)
}

test "the odd cents go to those who lost the most" {
  expect rounded([11, 17, 0, 12], 10) == [1, 2, 0, 1]
}

test "in a tie, the odd cents go to the earlier, one each" {
  expect rounded([0, 200, 200, 200], 3) == [0, 67, 67, 66]
}
