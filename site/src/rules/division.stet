// One division of an estate: who gets what, and the steps that led there.
import ./codes { Ratio }
import ./family { Group, Id }
import ./grains { Grains }

pub data Division {
  // An amount for each person, and then one more for the state.
  amounts: List<Grains>,
  steps: List<Step> = [],
}

pub type Step =
  | first_portion(spouse: Id, amount: Grains)
  | spouse_part(SpousePart)
  | halves(pot: Grains)
  | split(Split)
  | to_state(amount: Grains)

// `beside` is the nearest group that survives with the spouse, if any does.
pub data SpousePart { spouse: Id, pot: Grains, ratio: Ratio, amount: Grains, beside: Group? }

// A pot that's shared among branches. Each one's gift and part together come to `level`, unless
// the gift is already more. `source` is none for the pool of a whole generation.
pub data Split { source: Group?, pot: Grains, level: Grains, portions: List<Portion> }

pub data Portion { id: Id, gift: Grains, part: Grains }
