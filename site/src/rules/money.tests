test "an amount may have a dollar sign, commas and up to two decimals" {
  expect parse("1250") == 125_000
  expect parse(" $ 1,250.5 ") == 125_050
  expect parse("1,250.05") == 125_005
  expect parse(".07") == 7
  expect parse("12.") == 1200
  expect parse("999,999,999,999.99") == most_cents
}

test "what could be misread is refused" {
  expect parse(each("", "$", ".", "12,50", "1.250", "1.250,00", "1,2345", ",250", "1 250")) is none
}

test "what isn't an amount is refused" {
  expect parse(each("-5", "+5", "1e6", "ten", "5.-1", "1000000000000", "9".repeat(30))) is none
}

test "amounts are written with commas" {
  expect text(123_456_705) == "$1,234,567.05"
  expect text(0) == "$0.00"
  expect short_text(15_000_000) == "$150,000"
  expect short_text(15_000_010) == "$150,000.10"
}

test "an amount reads back as it was written" (cents: Cents) {
  expect parse(text(cents)) == cents and parse(short_text(cents)) == cents
}

test "in whole dollars, an amount only has cents if there are any" {
  expect Unit.dollar.amount_text(66_667_00) == "$66,667" and Unit.dollar.amount_text(0) == "$0"
  expect Unit.dollar.amount_text(33_50) == "$33.50"
  expect Unit.cent.amount_text(66_667_00) == "$66,667.00"
}
