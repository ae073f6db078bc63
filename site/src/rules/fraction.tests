fn small(part: Int, whole: Int) -> Fraction {
  of(big.Integer.from_int(part), big.Integer.from_int(whole))
}

test "a fraction is written in lowest terms" {
  expect small(250, 600).text() == "5/12"
  expect small(600, 600).text() == "All"
  expect small(0, 600).text() == "0"
  expect small(75, 600).percent() == 12.5
}
