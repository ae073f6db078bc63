// A cautious figure for each of Corrow's pools, for when there are too many outcomes to try.
//
// Someone who proves to have died adds their part to a pool, but adds their children to those who
// share it, so no one outcome is the worst. Here each pool has only the parts that are sure to go
// into it, and is split among all who might share it.
import ./estate { Estate }
import ./family { Group, Id }
import ./grains { Grains }
import ./interview { surviving_lines }

// One generation, in which `sharers` branches might share `amount`. Those in `sure` are sure to.
pub data Pool { amount: Grains, sharers: Int, part: Grains, sure: List<Id> }

// Whether anything that this seat gets has come through a pool.
pub fn is_pooled(estate: Estate, seat: Int) -> Bool {
  estate.code.rules().descent == :by_generation
    and estate.family.people.get(seat)?.group is some(:children_of(_))
}

// Takes `pot` down through the nearest group that may survive, from its first generation on. This
// fails with TooCoarse if the pot's grains aren't fine enough.
pub fn share_out(estate: Estate, pot: Grains) -> List<Pool> {
  possible = estate.family.possibly_alive()
  group: Group = if not surviving_lines(estate, :children, possible).is_empty() {
    :children
  } else if not surviving_lines(estate, :parents, possible).is_empty() {
    :parents
  } else {
    :siblings
  }

  sure = surviving_lines(estate, group, estate.family.known_alive())
  pools_from(estate, surviving_lines(estate, group, possible), sure, pot)
}

fn pools_from(estate: Estate, sharers: [Id], sure: [Id], amount: Grains) -> List<Pool> {
  if sure.is_empty() { return [] }

  part = grains.divide(amount, sharers.size)
  (known, possible) = (estate.family.known_alive(), estate.family.possibly_alive())
  dead = sure.filter(id => not possible[id])
  next_sure = children_of(estate, dead, known)
  next_sharers = children_of(estate, sharers.filter(id => not known[id]), possible)
  [Pool { amount: copy amount, sharers: sharers.size, part: copy part, sure: sure.list() }]
    + pools_from(estate, next_sharers, next_sure, part.mul_int(dead.size))
}

fn children_of(estate: Estate, heads: [Id], is_alive: [Bool]) -> List<Id> {
  heads.flat_map(id => surviving_lines(estate, :children_of(id), is_alive))
}

// What someone who is living can be paid from these pools.
pub fn part_for(all: [Pool], id: Id) -> Grains {
  grains.add_up(all.filter(pool => pool.sure.has(id)).map(pool => pool.part))
}
