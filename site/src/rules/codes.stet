// The sets of succession rules. They're all invented, from ideas that real laws use.
import ./money { Cents }

pub table Code | title: Str {
  aldermoor    | "Aldermoor"
  brackwater   | "Brackwater"
  corrow       | "Corrow"
  dunhollow    | "Dunhollow"
}

pub data Ratio { top: Int, bottom: Int } where 0 < top <= bottom <= 1_000_000

// What becomes of the share of someone who died earlier. It goes to their own children, or it's
// pooled with the others of that generation, so that cousins get the same.
pub type Descent = by_branch | by_generation

// Who inherits if no descendant does. Either siblings come after parents, or each side has half.
pub type NextOfKin = parents_first | half_each

pub data Rules {
  first_portion: Cents,

  // The spouse's part of what's left after the first portion, by who else survives.
  beside_descendants: Ratio,
  beside_parents: Ratio,
  beside_siblings: Ratio,

  // Whether the spouse takes as much as one child's branch does, where that's more.
  spouse_counts_as_child: Bool = false,
  descent: Descent = :by_branch,
  counts_gifts: Bool = false,
  next_of_kin: NextOfKin = :parents_first,
}

pub const everything = ratio(1, 1)

fn ratio(top: Int, bottom: Int) -> Ratio { Ratio { top, bottom } }

pub fn Code.rules(self) -> Rules {
  match self {
    :aldermoor => Rules {
      first_portion: 150_000_00,
      beside_descendants: ratio(1, 2),
      beside_parents: everything,
      beside_siblings: everything,
      counts_gifts: true,
    }
    :brackwater => Rules {
      first_portion: 0,
      beside_descendants: ratio(1, 3),
      beside_parents: ratio(1, 2),
      beside_siblings: ratio(1, 2),
      counts_gifts: true,
      next_of_kin: :half_each,
    }
    :corrow => Rules {
      first_portion: 60_000_00,
      beside_descendants: ratio(1, 2),
      beside_parents: ratio(3, 4),
      beside_siblings: everything,
      descent: :by_generation,
    }
    :dunhollow => Rules {
      first_portion: 30_000_00,
      beside_descendants: ratio(1, 4),
      beside_parents: ratio(2, 3),
      beside_siblings: ratio(2, 3),
      spouse_counts_as_child: true,
    }
  }
}
