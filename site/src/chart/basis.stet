// What the tree's fractions are fractions of.
//
// After a first portion, a child's "1/6 of the rest" can be 14240453/97442718 of the estate. Both
// are exact, but only one can be taken in at a glance.
import ../rules/family { Id }
import ../rules/fraction { Fraction }
import ../rules/grains { Grains }
import ../rules/money { Cents }
import ../rules/report { Report, Seat }

pub type Basis = whole_estate | rest_after(spouse: Id, first_portion: Cents)

const most_digits = 3

// A fraction with more digits than this below the line tells a relative nothing.
const most_readable = 4

pub fn choose(report: Report) -> Basis {
  // The rest is only ever what's left after a living spouse's first portion, and there is some.
  claim if result is :rest_after(spouse, portion) {
    report.estate.family.people.get(spouse) is some(person)
      and person.group == :spouse
      and person.fate == :living
      and portion == report.estate.code.rules().first_portion < report.estate.value
  }

  family = report.estate.family
  portion = report.estate.code.rules().first_portion
  spouse = family.members(:spouse).first_where(id => family.people[id].fate == :living)
    else return :whole_estate
  digits = longest_bottom(report, :whole_estate)
  if digits <= most_digits or report.estate.value <= portion { return :whole_estate }

  rest = Basis.rest_after(spouse, portion)
  is_spouses_long = Basis.whole_estate.is_long(report, spouse, report.share(spouse).exact)
  if is_spouses_long or longest_bottom(report, rest) < digits { rest } else { :whole_estate }
}

fn longest_bottom(report: Report, basis: Basis) -> Int {
  sizes = report.seats()
    .map(seat => basis.fraction(report, seat, report.share(seat).exact).bottom.decimal().size)
  sizes.max() else 0
}

// Whether `part` of the basis, with the first portion too if this is the spouse, is the exact
// amount.
pub spec fn Basis.comes_to(
  self,
  report: Report,
  seat: Seat?,
  part: Fraction,
  exact: Grains,
) -> Bool {
  per_cent = report.settlement.per_cent.value()
  (first, rest) = match self {
    :whole_estate => (0, report.estate.value)
    :rest_after(spouse, portion) =>
      (if seat == spouse { portion } else { 0 }, report.estate.value - portion)
  }

  (top, bottom) = (part.top.value(), part.bottom.value())
  bottom > 0 and (first * bottom + top * rest) * per_cent == exact.value() * bottom
}

// `seat` is none for what's held back.
fn Basis.fraction(self, report: Report, seat: Seat?, exact: Grains) -> Fraction {
  claim @comes_to(report, seat, result, exact)

  :rest_after(spouse, portion) = self else return report.fraction(exact)
  per_cent = report.settlement.per_cent
  part = if seat == spouse { exact.sub(per_cent.mul_int(portion)) } else { exact }
  fraction.of(part, per_cent.mul_int(report.estate.value - portion))
}

pub fn Basis.is_long(self, report: Report, seat: Seat?, exact: Grains) -> Bool {
  @fraction(report, seat, exact).bottom.decimal().size > most_readable
}

pub fn Basis.figure(self, report: Report, seat: Seat?, exact: Grains) -> Text {
  // Read as it's written, the figure comes to the very amount that was settled.
  claim any part: Fraction {
    @comes_to(report, seat, part, exact)
      and result == match self {
        :whole_estate => part.text()
        :rest_after(spouse, portion) if seat == spouse =>
          money.short_text(portion) + " + " + part.text()
        :rest_after(_, _) => part.text() + " of the rest"
      }
  }

  text = @fraction(report, seat, exact).text()
  match self {
    :whole_estate => text
    :rest_after(spouse, portion) if seat == spouse => "{money.short_text(portion)} + {text}"
    :rest_after(_, _) => "{text} of the rest"
  }
}

pub fn Basis.note(self, report: Report) -> Text {
  :rest_after(_, portion) = self else return "Fractions are of the whole estate."
  note = "Fractions here are of what's left after the spouse's first {money.short_text(portion)}."
  has_percentage = longest_bottom(report, self) > most_readable
    or @is_long(report, none, report.settlement.held.exact)
  if not has_percentage { return note }

  "{note} A percentage, and the small fraction under it, is of the whole estate."
}
