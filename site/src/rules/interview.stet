// Decides what to ask. It only explores a part of the family if someone there could inherit.
import ./codes { Ratio, everything }
import ./estate { Estate }
import ./family { Family, Group, Id, Person }
import ./law { Case, case_of }

part proofs/interview

pub type Question = who(Group) | gifts

// The family if only those who are known to be living are.
pub spec fn as_known(estate: Estate) -> Case {
  case_of(estate, estate.family.people.map(person => person.fate == :living), 1)
}

// The family if everyone who may be living is.
pub spec fn at_best(estate: Estate) -> Case {
  case_of(estate, estate.family.people.map(person => person.fate != :died_earlier), 1)
}

// Whether someone in this group could inherit. Nobody can who is below a living person, or whom the
// code puts after someone who is known to be living. Report's claims show that this leaves out
// nobody who matters.
pub spec fn is_in_play(estate: Estate, group: Group) -> Bool {
  decreases depth_bound(group)

  :children_of(head) = group else return as_known(estate).consults(estate.value, group)
  people = estate.family.people
  head < people.size
    and people[head].may_pass_down()
    and people[head].group is not (:spouse | :parents)
    and is_in_play(estate, people[head].group)
}

// Whether `group` is `top`, or is below it with nobody living in between.
pub spec fn is_under(family: Family, top: Group, group: Group) -> Bool {
  decreases depth_bound(group)
  claim if result { depth_bound(top) <= depth_bound(group) }

  if group == top { return true }

  :children_of(head) = group else return false
  head < family.people.size
    and family.people[head].may_pass_down()
    and is_under(family, top, family.people[head].group)
}

// Whether this is a descendant whose gift could change a share. A gift is only weighed between
// brothers and sisters, so it takes two of them, each with a branch that could inherit. The other
// may be a stand-in, who has had no gift.
pub spec fn has_rival(estate: Estate, id: Id) -> Bool {
  require id < estate.family.people.size

  group = estate.family.people[id].group
  estate.code.rules().counts_gifts
    and not estate.family.people[id].is_stand_in
    and is_in_play(estate, :children)
    and is_under(estate.family, :children, group)
    and at_best(estate).heads(group).has(id)
    and at_best(estate).heads(group).size >= 2
}

// The questions that matter, in the order they're asked. Each answer can add some, or drop some.
pub fn questions(estate: Estate) -> List<Question> {
  claim every group: Group { result.has(:who(group)) == is_in_play(estate, group) }
  claim result.has(:gifts) == any id in 0..estate.family.people.size { has_rival(estate, id) }

  var found = groups_in_play(estate).map(group => Question.who(group))
  candidates = gift_candidates(estate)
  if not candidates.is_empty() {
    // This step makes the proof much quicker.
    prove candidates.has(candidates[0]) and has_rival(estate, candidates[0])
    found.push(:gifts)
  }

  found
}

pub fn is_answered(estate: Estate, question: Question) -> Bool {
  match question {
    :who(group) => estate.family.has_listed(group)
    :gifts => gift_candidates(estate).all(id => estate.family.people[id].gift is not none)
  }
}

// This is none once the interview is over.
pub fn next_question(estate: Estate) -> Question? {
  // It only asks about a group that could inherit, and never asks twice.
  claim if result is some(:who(group)) {
    is_in_play(estate, group) and not estate.family.has_listed(group)
  }

  claim if result is some(:who(:children_of(head))) { estate.family.people[head].fate != :living }

  // It isn't over until every such group has been asked about.
  claim if result is none {
    every group: Group {
      if is_in_play(estate, group) { estate.family.has_listed(group) }
    }
  }

  // The same goes for gifts.
  spec lacks_a_gift = any id, person in estate.family.people {
    has_rival(estate, id) and person.gift is none
  }

  claim if result == :gifts { lacks_a_gift }
  claim if result is none { not lacks_a_gift }

  questions(estate).first_where(question => not is_answered(estate, question))
}

// After a correction, the family may hold people whom the interview would no longer ask about. They
// are kept, in case it's corrected back, but they aren't in play.
pub fn people_in_play(estate: Estate) -> List<Id> {
  spec people = estate.family.people
  claim every id in result { id < people.size }
  claim every id, person in people { result.has(id) == is_in_play(estate, person.group) }
  claim result.all_distinct(id => id)

  groups = groups_in_play(estate)
  ids = groups.flat_map(group => estate.family.members(group))
  proof members_are_distinct(estate.family, groups)
  ids
}

// The estate to divide. Those who aren't in play couldn't inherit, and are left out so that their
// unknown survivals don't multiply the outcomes. Everyone keeps their id.
pub fn as_asked(estate: Estate) -> Estate {
  claim is_as_asked(result, estate)

  in_play = people_in_play(estate)
  var asked = estate
  for id in 0..estate.family.people.size {
    if not in_play.has(id) { asked.family.set_fate(id, :died_earlier) }
  }

  asked
}

// Whether all that differs is that those who aren't in play are marked as having died.
pub spec fn is_as_asked(asked: Estate, entered: Estate) -> Bool {
  asked.value == entered.value
    and asked.code == entered.code
    and asked.unit == entered.unit
    and asked.family.people.size == entered.family.people.size
    and every id, person in entered.family.people {
      asked.family.people[id] == Person {
        ..person,
        fate: if is_in_play(entered, person.group) { person.fate } else { :died_earlier },
      }
    }
}

pub fn groups_in_play(estate: Estate) -> List<Group> {
  claim every group: Group { result.has(group) == is_in_play(estate, group) }
  claim result.all_distinct(group => group)

  // The children of someone who is living are never asked about.
  claim every group in result { is_reachable(estate.family, group) }

  family = estate.family
  prove every group: Group {
    is_in_play(estate, group) == is_under_a_consulted_group(estate, group)
      and has_one_top(family, group)
  } by {
    in_play_by_top(estate, group)
  }

  var groups: List<Group> = [:spouse]
  if is_married(estate) and estate.value <= estate.code.rules().first_portion { return groups }

  groups += branches(family, :children)
  if any_line_is_living(estate, :children) { return groups }

  if could_parents_inherit(estate) { groups.push(:parents) }
  if could_siblings_inherit(estate) { groups += branches(family, :siblings) }

  groups
}

spec fn is_reachable(family: Family, group: Group) -> Bool {
  :children_of(head) = group else return true
  head < family.people.size and family.people[head].may_pass_down()
}

// A group, and after it the children of each member who may not be there to inherit, and so on
// down.
fn branches(family: Family, top: Group) -> List<Group> {
  proved require is_reachable(family, top)
  claim every group in result { is_reachable(family, group) }
  claim every group: Group { result.has(group) == is_under(family, top, group) }
  claim result.all_distinct(group => group)

  var groups: List<Group> = [top]
  members = family.members(top)
  for at, id in members {
    invariant every group: Group {
      groups.has(group) == (group == top or is_under_any(family, members[..at], group))
    }

    prove every group: Group {
      if is_under(family, :children_of(id), group) {
        group != top and not is_under_any(family, members[..at], group)
      }
    } by {
      branches_are_apart(family, top, members, at, group)
    }

    if family.people[id].may_pass_down() { groups += branches(family, :children_of(id)) }
  }

  prove every group: Group {
    is_under(family, top, group) == (group == top or is_under_any(family, members, group))
  } by {
    under_a_member(family, top, members, group)
  }

  groups
}

fn could_parents_inherit(estate: Estate) -> Bool {
  not spouse_takes_all(estate, estate.code.rules().beside_parents)
}

fn could_siblings_inherit(estate: Estate) -> Bool {
  rules = estate.code.rules()
  if spouse_takes_all(estate, rules.beside_siblings) { return false }

  rules.next_of_kin == :half_each or not any_line_is_living(estate, :parents)
}

fn spouse_takes_all(estate: Estate, part: Ratio) -> Bool {
  part == everything and is_married(estate)
}

fn is_married(estate: Estate) -> Bool { any_line_is_living(estate, :spouse) }

// Whether a member of the group, or someone below one, is known to be living.
fn any_line_is_living(estate: Estate, group: Group) -> Bool {
  claim result == as_known(estate).has(group)

  not heads_by_law(estate, group, estate.family.known_alive()).is_empty()
}

// This is `Family.surviving_lines`, with the proof that those people are law.stet's `heads`. Call
// it from code whose claims are in the law's terms, and the family's own method from anywhere else.
pub fn heads_by_law(estate: Estate, group: Group, is_alive: [Bool]) -> List<Id> {
  proved require is_alive.size == estate.family.people.size
  spec case = case_of(estate, is_alive, 1)
  claim result == case.heads(group)

  spec survives = estate.family.lines_alive(is_alive)
  proof law.lines_are_right(case, survives)
  proof law.heads_are_members(case, group, survives, estate.family.members(group))
  estate.family.surviving_lines(group, is_alive)
}

// The descendants whose gifts could change a share.
pub fn gift_candidates(estate: Estate) -> List<Id> {
  claim every id in result { id < estate.family.people.size }
  claim every id in 0..estate.family.people.size { result.has(id) == has_rival(estate, id) }

  if not estate.code.rules().counts_gifts or not groups_in_play(estate).has(:children) { return [] }

  branches(estate.family, :children)
    .flat_map(group => rivals_in(estate, group))
    .filter(id => not estate.family.people[id].is_stand_in)
}

fn rivals_in(estate: Estate, group: Group) -> List<Id> {
  spec heads = at_best(estate).heads(group)
  claim result == if heads.size >= 2 { heads } else { [] }
  claim every id in result {
    id < estate.family.people.size and estate.family.people[id].group == group
  }

  rivals = heads_by_law(estate, group, estate.family.possibly_alive())
  if rivals.size >= 2 { rivals } else { [] }
}
