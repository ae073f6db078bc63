fn parts(pot: Int, gifts: [Int]) -> List<Int?> {
  given = gifts.map(gift => big.Integer.from_int(gift))
  level = find_level(big.Integer.from_int(pot), given)
  given.map(gift => top_up(gift, level).to_int())
}

test "with no gifts, the parts are equal" { expect parts(90, [0, 0, 0]) == [30, 30, 30] }

test "a gift counts toward its holder's part" { expect parts(90, [0, 30, 0]) == [40, 10, 40] }

test "someone whose gift is over the level gets nothing, which can put another over it" {
  expect parts(60, [600, 0, 120, 0]) == [0, 30, 0, 30]
}

test "a division that doesn't come out even asks for finer grains" {
  expect parts(100, [0, 0, 0]) fails TooCoarse { factor: 3 }
}

test "a level is always found, even for an empty pot" (pot: u8, first: u8, others: [u8; 4]) {
  // Sixty can be divided evenly among any number up to five.
  gifts = ([first] + others[..].list()).map(gift => Int(gift) * 60)
  expect parts(Int(pot) * 60, gifts).sum(part => part else 0) == Int(pot) * 60
}
