import big

fn rounded(shares: [Int], per_cent: Int, unit: Unit = :cent) -> List<Int> {
  exact = shares.map(share => big.Integer.from_int(share))
  round_fairly(exact, big.Integer.from_int(per_cent), unit, shares.sum() / per_cent)
}

test "the odd cents go to those who lost the most" {
  expect rounded([11, 17, 0, 12], 10) == [1, 2, 0, 1]
}

test "in a tie, the odd cents go to the earlier, one each" {
  expect rounded([0, 200, 200, 200], 3) == [0, 67, 67, 66]
}

test "odd dollars go the same way" {
  expect rounded([1_10, 1_70, 0, 1_20], 1, unit: :dollar) == [1_00, 2_00, 0, 1_00]
  expect rounded([0, 200, 200, 200], 3, unit: :dollar) == [0, 1_00, 1_00, 0]
}

test "dollars are rounded from the exact shares, and not from their cents" {
  // To the cent, both have 50 cents, and the tie would go to the first.
  expect rounded([499, 501], 10, unit: :dollar) == [0, 1_00]
}

test "cents that don't make a dollar go to whoever is next in line for one" {
  expect rounded([1_60, 5_00, 1_90, 1_05], 1, unit: :dollar) == [1_55, 5_00, 2_00, 1_00]
  expect rounded([0, 50_25, 50_25], 1, unit: :dollar) == [0, 50_50, 50_00]
  expect rounded([0, 1], 1, unit: :dollar) == [0, 1]
}
