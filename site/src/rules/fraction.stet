// A share of the estate, as it's shown.
import big

pub data Fraction { top: big.Integer, bottom: big.Integer }

// `part` out of `whole`, in lowest terms.
pub fn of(part: big.Integer, whole: big.Integer) -> Fraction {
  require whole.sign() > 0
  claim result.top.value() * whole.value() == part.value() * result.bottom.value()
  claim result.bottom.value() > 0

  // big's gcd isn't proved, so the claims rest on seeing that it divides both.
  common = part.magnitude.gcd(whole.magnitude).to_integer()
  if part.div_rem_floor(common) is some(top)
      and top.remainder.is_zero()
      and whole.div_rem_floor(common) is some(bottom)
      and bottom.remainder.is_zero() {
    return Fraction { top: top.quotient, bottom: bottom.quotient }
  }

  Fraction { top: part, bottom: whole }
}

pub fn Fraction.is_whole(self) -> Bool { @top == @bottom }

// Such as "5/12".
pub fn Fraction.text(self) -> Text {
  if @is_whole() { "All" } else if @top.is_zero() { "0" } else { "{@top}/{@bottom}" }
}

// Such as "about 8.2%". It has more decimals if one would make it look like none or all.
pub fn Fraction.percent_text(self) -> Text {
  var decimals = 1, units = big.Integer.from_int(1000)
  loop {
    // Adding half a unit rounds to the nearest.
    twice = @top.mul(units).mul_int(2)
    nearest = twice.add(@bottom).div_rem_floor(@bottom.mul_int(2)) else panic("the bottom isn't 0")
    is_exact = nearest.remainder == @bottom
    if is_exact or not (nearest.quotient.is_zero() or nearest.quotient == units) {
      digits = nearest.quotient.decimal().pad_start(decimals + 1, '0')
      point = digits.size - decimals
      return "{if is_exact { "" } else { "about " }}{digits[..point]}.{digits[point..]}%"
    }

    decimals += 1
    units = units.mul_int(10)
  }
}

// For drawing and sorting, and never for dividing money.
pub fn Fraction.percent(self) -> F64 {
  100.0 * (@top.divide_to_float(@bottom) else panic("a share is no more than the whole"))
}
