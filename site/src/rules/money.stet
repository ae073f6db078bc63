// Sums of money, as people type and read them.

pub const most_cents = 99_999_999_999_999

pub type Cents = Int where 0 <= it <= most_cents

// What the heirs' amounts are rounded to.
pub table Unit | cents: Int {
  cent         | 1
  dollar       | 100
}

// The part of an amount that doesn't make a whole unit.
pub fn Unit.odd_cents(self, cents: Int) -> Int {
  match self {
    :cent => 0
    :dollar => cents.floor_mod(100)
  }
}

// Reads "1250", "1,250.5" or "$1,250.50". It refuses "12,50" and "1.250", since someone who writes
// those means something else by the comma or the point.
pub fn parse(typed: Str) -> Cents? {
  trimmed = typed.trim()
  (whole, decimals) = (trimmed.strip_prefix("$") else trimmed).trim().cut('.')
  digits = decimals else ""
  dollars = if whole.is_empty() and not digits.is_empty() { 0 } else { try parse_dollars(whole) }
  cents = try parse_cents(digits)
  if dollars > most_cents / 100 { return none }

  Cents.of(dollars * 100 + cents)
}

fn parse_dollars(text: Str) -> Int? {
  dollars = try Int.of(try text.replace(",", "").parse_digits(10))
  if text.has(',') and text != dollars.with_commas() { return none }

  dollars
}

fn parse_cents(digits: Str) -> Int? {
  if digits.size > 2 { return none }

  Int.of(try digits.pad_end(2, '0').parse_digits(10))
}

// Such as "$1,250.00".
pub fn text(cents: Int) -> Text { "${(cents / 100).with_commas()}.{(cents % 100).zero_pad(2)}" }

// Such as "$1,250", for use in a sentence. The cents are there if there are any.
pub fn short_text(cents: Int) -> Text {
  if cents % 100 == 0 { "${(cents / 100).with_commas()}" } else { text(cents) }
}

// An amount that's paid or held. In whole dollars, the cents are only there if there are any.
pub fn Unit.amount_text(self, cents: Int) -> Text {
  match self {
    :cent => text(cents)
    :dollar => short_text(cents)
  }
}
