// Reads the tree's cards back as a person would, and does their sums.
import big
import ../rules/codes { Code }
import ../rules/families { Relative, Wealth, grow, interviewed, with_open_lists }
import ../rules/helpers { report_on }
import ../rules/money { Unit }

// So many cents, exactly.
data Reading { top: big.Integer, bottom: big.Integer }

fn number(text: Str) -> big.Integer {
  big.Integer.parse_decimal(text) else panic("{text} isn't a number")
}

fn cents(text: Str) -> Int { money.parse(text) else panic("{text} isn't an amount") }

// Reads "1/6", "1/6 of the rest" or "$60,000 + 1/2". The note under the tree says what the rest is.
fn read_figure(figure: Str, note: Str, value: Int) -> Reading {
  portion = if note.cut_text("first ").1 is some(end) { cents(end.cut('.').0) } else { 0 }
  (first, part, whole) = if figure.cut_text(" + ") is (amount, some(rest)) {
    (cents(amount), rest, value - portion)
  } else if figure.strip_suffix(" of the rest") is some(rest) {
    (0, rest, value - portion)
  } else {
    (0, figure, value)
  }

  (top, bottom) = if part.cut('/') is (above, some(below)) {
    (number(above), number(below))
  } else {
    (number(if part == "All" { "1" } else { part }), number("1"))
  }

  expect top.sign() >= 0 and top.compare(bottom) <= 0
  Reading { top: top.mul_int(whole).add(bottom.mul_int(first)), bottom }
}

test "each figure on the tree comes to the amount under it, and together they make the estate" (
  relatives: List<Relative>,
  code: Code,
  wealth: Wealth,
  unit: Unit,
  lists: List<u8>,
  has_lists: Bool,
) {
  truth = if has_lists { with_open_lists(grow(relatives), lists) } else { grow(relatives) }
  found = report_on(interviewed(truth, code, wealth, unit: unit))
  chosen = basis.choose(found)
  var sum = Reading { top: number("0"), bottom: number("1") }, paid = 0
  for card in layout.arrange(found.estate, none, other_subjects(found)).cards {
    mark = for_subject(found.estate, found, chosen, card.subject)
    if card.subject == :deceased or mark.figure.is_empty() { continue }

    figure = if mark.exact.is_empty() { mark.figure } else { mark.exact }
    Reading { top, bottom } = read_figure(figure, chosen.note(found), wealth.cents)
    expect (mark.figure.cut('/').1 else "").cut(' ').0.size <= 4
    if not mark.exact.is_empty() {
      percent =
        mark.figure.replace("about ", "").replace("%", "").to_float() else panic("it's a number")
      part = top.divide_to_float(bottom.mul_int(wealth.cents)) else panic("it's a part")
      expect (percent - 100.0 * part).abs() <= 0.050001
      expect not mark.relation.starts_with("Spouse")
    }

    sum = Reading {
      top: sum.top.mul(bottom).add(top.mul(sum.bottom)),
      bottom: sum.bottom.mul(bottom),
    }

    paid += cents(mark.caption)

    // What's held can be several cents from its fraction, since it has everyone's odd cents.
    if card.subject != :held_back {
      expect top.sub(bottom.mul_int(cents(mark.caption))).abs().compare(bottom.mul_int(unit.cents))
        < 0
    }
  }

  expect sum.top == sum.bottom.mul_int(wealth.cents)
  expect paid == wealth.cents
}
