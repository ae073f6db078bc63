fn small(part: Int, whole: Int) -> Fraction {
  of(big.Integer.from_int(part), big.Integer.from_int(whole))
}

test "a fraction is written in lowest terms" {
  expect small(250, 600).text() == "5/12"
  expect small(600, 600).text() == "All"
  expect small(0, 600).text() == "0"
  expect small(75, 600).percent() == 12.5
}

test "a percentage says when it's rounded, and never looks like none or all" {
  expect small(10078189, 122469134).percent_text() == "about 8.2%"
  expect small(2, 3).percent_text() == "about 66.7%"
  expect small(1, 8).percent_text() == "12.5%"
  expect small(1, 10_000).percent_text() == "0.01%"
  expect small(1, 300_000).percent_text() == "about 0.0003%"
  expect small(299_999, 300_000).percent_text() == "about 99.9997%"
}
