// A slow and plain statement of the four codes. It shares nothing with the real rules: it has its
// own fractions and its own numbers, and it sees the whole family, whether or not anyone asks.
import ./codes { Code }
import ./family { Group, Person }
import ./money { Unit }

pub data Exact { top: i128, bottom: i128 }

pub fn exact(top: i128, bottom: i128 = 1) -> Exact {
  common = gcd(top.abs(), bottom)
  Exact { top: top / common, bottom: bottom / common }
}

fn gcd(a: i128, b: i128) -> i128 {
  if b == 0 { a } else { gcd(b, a % b) }
}

pub fn Exact.plus(self, other: Exact) -> Exact {
  exact(@top * other.bottom + other.top * @bottom, @bottom * other.bottom)
}

pub fn Exact.times(self, top: Int, bottom: Int) -> Exact { exact(@top * top, @bottom * bottom) }

pub fn Exact.minus(self, other: Exact) -> Exact { @plus(other.times(-1, 1)) }

pub fn Exact.is_below(self, other: Exact) -> Bool { @minus(other).top < 0 }

data World { people: List<Person>, code: Code, cents: List<Exact> }

pub data Share { exact: Exact, cents: i128 }

// The least that each person gets, in cents, however the unknowns turn out. The state is last.
// `named` is the order in which people were named, which breaks a tie for an odd cent.
pub fn least_shares(
  people: [Person],
  code: Code,
  value: Int,
  named: [Size],
  unit: Unit = :cent,
) -> List<Share> {
  missing = people.find_where(person => person.fate == :unknown)
    else return rounded(shares(people, code, value), value, named, unit: unit)

  var alive = people.list(), dead = people.list()
  alive[missing].fate = :living
  dead[missing].fate = :died_earlier
  (one, other) = (
    least_shares(alive, code, value, named, unit: unit),
    least_shares(dead, code, value, named, unit: unit),
  )
  List.filled_by(one.size, at => Share {
    exact: if one[at].exact.is_below(other[at].exact) { one[at].exact } else { other[at].exact },
    cents: min(one[at].cents, other[at].cents),
  })
}

// The most that each person gets, exactly, however the unknowns turn out.
pub fn most_shares(people: [Person], code: Code, value: Int) -> List<Exact> {
  missing =
    people.find_where(person => person.fate == :unknown) else return shares(people, code, value)

  var alive = people.list(), dead = people.list()
  alive[missing].fate = :living
  dead[missing].fate = :died_earlier
  (one, other) = (most_shares(alive, code, value), most_shares(dead, code, value))
  List.filled_by(one.size, at => if one[at].is_below(other[at]) { other[at] } else { one[at] })
}

// What each named person is sure of once the survivals are settled. Where a stand-in is alive,
// others are found, and a share that still falls when a fourth joins three of them falls without
// end.
pub fn sure_shares(people: [Person], code: Code, value: Int) -> List<Exact> {
  (three, four) = (with_others(people, code, value, 3), with_others(people, code, value, 4))
  List.filled_by(three.size, at => if three[at] == four[at] { three[at] } else { exact(0) })
}

// The shares of those named, and the state's, with so many living people for each living stand-in.
pub fn with_others(people: [Person], code: Code, value: Int, count: Size) -> List<Exact> {
  var all = people.list()
  for at, person in people {
    if not person.is_stand_in or person.fate != :living { continue }
    all[at].fate = :died_earlier
    all.grow_by(count, Person { name: "", fate: :living, group: person.group })
  }

  found = shares(all, code, value)
  found[..people.size].list() + [found[all.size]]
}

// The most that each person is sure of, however the unknowns turn out and however many are found.
pub fn least_sure(people: [Person], code: Code, value: Int) -> List<Exact> {
  missing = people.find_where(person => person.fate == :unknown)
    else return sure_shares(people, code, value)

  var alive = people.list(), dead = people.list()
  alive[missing].fate = :living
  dead[missing].fate = :died_earlier
  (one, other) = (least_sure(alive, code, value), least_sure(dead, code, value))
  List.filled_by(one.size, at => if one[at].is_below(other[at]) { one[at] } else { other[at] })
}

table step(unit: Unit) -> i128 {
  :cent   => 1
  :dollar => 100
}

pub fn Exact.rounded_down(self, unit: Unit) -> i128 { @top / @bottom / step(unit) * step(unit) }

// Each in turn has one step more, until what's left runs out.
pub fn rounded(amounts: [Exact], value: Int, named: [Size], unit: Unit = :cent) -> List<Share> {
  var found = amounts.map(amount => Share { exact: amount, cents: amount.rounded_down(unit) })
  lost = found.map(share => share.exact.minus(exact(share.cents)))
  var queue = named.list()
  queue.sort_with((a, b) => lost[b].is_below(lost[a]))

  var left = i128(value) - found.sum(share => share.cents)
  for at in queue {
    more = min(left, step(unit))
    found[at].cents += more
    left -= more
  }

  found
}

fn shares(people: [Person], code: Code, value: Int) -> List<Exact> {
  var world = World { people, code, cents: List.filled(people.size + 1, exact(0)) }
  var rest = exact(value)
  if world.heads(:spouse) is [spouse] {
    first = exact(min(value, first_portion(code) * 100))
    (top, bottom) = world.spouse_part()
    world.cents[spouse] = first.plus(rest.minus(first).times(top, bottom))
    rest = rest.minus(world.cents[spouse])
  }

  (children, parents, siblings) =
    (world.heads(:children), world.heads(:parents), world.heads(:siblings))
  if children.size > 0 {
    world.share(children, rest)
  } else if code == :brackwater and parents.size > 0 and siblings.size > 0 {
    world.share(parents, rest.times(1, 2))
    world.share(siblings, rest.times(1, 2))
  } else if parents.size + siblings.size > 0 {
    world.share(if parents.size > 0 { parents } else { siblings }, rest)
  } else {
    world.cents[people.size] = rest
  }

  world.cents
}

table first_portion(code: Code) -> Int {
  :aldermoor  => 150_000
  :brackwater => 0
  :corrow     => 60_000
  :dunhollow  => 30_000
}

fn World.spouse_part(self) -> (Int, Int) {
  children = @heads(:children).size
  has_parents = @heads(:parents).size > 0
  if children == 0 and not has_parents and @heads(:siblings).is_empty() { return (1, 1) }

  match @code {
    :aldermoor => if children > 0 { (1, 2) } else { (1, 1) }
    :brackwater => if children > 0 { (1, 3) } else { (1, 2) }
    :corrow => if children > 0 { (1, 2) } else if has_parents { (3, 4) } else { (1, 1) }
    :dunhollow => if children > 0 { (1, min(children + 1, 4)) } else { (2, 3) }
  }
}

fn World.heads(self, group: Group) -> List<Size> {
  var found = List<Size>()
  for id, person in @people {
    if person.group != group { continue }
    if person.fate == :living or @heads(:children_of(id)).size > 0 { found.push(id) }
  }

  found
}

fn World.gift(self, id: Size) -> Exact {
  exact(if @code is :aldermoor | :brackwater { @people[id].gift else 0 } else { 0 })
}

fn World.share(edit self, heads: [Size], pot: Exact) {
  var with_gifts = pot
  for id in heads { with_gifts = with_gifts.plus(@gift(id)) }

  equal = with_gifts.times(1, heads.size)
  if heads.first_where(id => equal.is_below(@gift(id))) is some(richest) {
    return @share(heads.filter(id => id != richest), pot)
  }

  for id in heads {
    if @people[id].fate == :living {
      @cents[id] = equal.minus(@gift(id))
    } else if @code != :corrow {
      @share(@heads(:children_of(id)), equal.minus(@gift(id)))
    }
  }

  dead = heads.filter(id => @people[id].fate != :living)
  if @code == :corrow and dead.size > 0 {
    @share(dead.flat_map(id => @heads(:children_of(id))), equal.times(dead.size, 1))
  }
}
