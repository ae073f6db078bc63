// A share of the estate, as it's shown.
import big

pub data Fraction { top: big.Integer, bottom: big.Integer }

// `part` out of `whole`, in lowest terms.
pub fn of(part: big.Integer, whole: big.Integer) -> Fraction {
  require whole.sign() > 0
  claim result.top.value() * whole.value() == part.value() * result.bottom.value()
  claim result.bottom.value() > 0

  // big's gcd isn't proved, so the claims rest on seeing that it divides both.
  common = part.magnitude.gcd(whole.magnitude).to_integer()
  if part.div_rem_floor(common) is some(top)
      and top.remainder.is_zero()
      and whole.div_rem_floor(common) is some(bottom)
      and bottom.remainder.is_zero() {
    return Fraction { top: top.quotient, bottom: bottom.quotient }
  }

  Fraction { top: part, bottom: whole }
}

pub fn Fraction.is_whole(self) -> Bool { @top == @bottom }

// Such as "5/12".
pub fn Fraction.text(self) -> Text {
  if @is_whole() { "All" } else if @top.is_zero() { "0" } else { "{@top}/{@bottom}" }
}

// For drawing and sorting, and never for dividing money.
pub fn Fraction.percent(self) -> F64 {
  100.0 * (@top.divide_to_float(@bottom) else panic("a share is no more than the whole"))
}
