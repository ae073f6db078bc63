// What the tree's fractions are fractions of.
//
// After a first portion, a child's "1/6 of the rest" can be 14240453/97442718 of the estate. Both
// are exact, but only one can be taken in at a glance.
import ../rules/family { Id }
import ../rules/fraction
import ../rules/grains { Grains }
import ../rules/money { Cents }
import ../rules/report { Report, Seat }

pub type Basis = whole_estate | rest_after(spouse: Id, first_portion: Cents)

const most_digits = 3

pub fn choose(report: Report) -> Basis {
  family = report.estate.family
  portion = report.estate.code.rules().first_portion
  spouse = family.members(:spouse).first_where(id => family.people[id].fate == :living)
    else return :whole_estate
  digits = longest_bottom(report, :whole_estate)
  if digits <= most_digits or report.estate.value <= portion { return :whole_estate }

  rest = Basis.rest_after(spouse, portion)
  if longest_bottom(report, rest) < digits { rest } else { :whole_estate }
}

fn longest_bottom(report: Report, basis: Basis) -> Int {
  sizes = report.seats()
    .map(seat => basis.fraction(report, seat, report.share(seat).exact).bottom.decimal().size)
  sizes.max() else 0
}

// `seat` is none for what's held back.
fn Basis.fraction(self, report: Report, seat: Seat?, exact: Grains) -> fraction.Fraction {
  :rest_after(spouse, portion) = self else return report.fraction(exact)
  per_cent = report.settlement.per_cent
  part = if seat == spouse { exact.sub(per_cent.mul_int(portion)) } else { exact }
  fraction.of(part, per_cent.mul_int(report.estate.value - portion))
}

pub fn Basis.figure(self, report: Report, seat: Seat?, exact: Grains) -> Text {
  text = @fraction(report, seat, exact).text()
  match self {
    :whole_estate => text
    :rest_after(spouse, portion) if seat == spouse => "{money.short_text(portion)} + {text}"
    :rest_after(_, _) => "{text} of the rest"
  }
}

pub fn Basis.note(self) -> Text {
  :rest_after(_, portion) = self else return "Fractions are of the whole estate."
  "Fractions here are of what's left after the spouse's first {money.short_text(portion)}."
}
