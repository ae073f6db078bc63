// Decides what to ask. It only explores a part of the family if someone there could inherit.
import ./codes { Ratio, everything }
import ./estate { Estate }
import ./family { Family, Group, Id }

pub type Question = who(Group) | gifts

// The questions that matter, in the order they're asked. Each answer can add some, or drop some.
pub fn questions(estate: Estate) -> List<Question> {
  var found = groups_in_play(estate).map(group => Question.who(group))
  if not gift_candidates(estate).is_empty() { found.push(:gifts) }

  found
}

pub fn is_answered(estate: Estate, question: Question) -> Bool {
  match question {
    :who(group) => estate.family.has_listed(group)
    :gifts => gift_candidates(estate).all(id => estate.family.people[id].gift is not none)
  }
}

// This is none once the interview is over.
pub fn next_question(estate: Estate) -> Question? {
  questions(estate).first_where(question => not is_answered(estate, question))
}

// After a correction, the family may hold people whom the interview would no longer ask about. They
// are kept, in case it's corrected back, but they aren't in play.
pub fn people_in_play(estate: Estate) -> List<Id> {
  groups_in_play(estate).flat_map(group => estate.family.members(group))
}

// The estate to divide. Those who aren't in play couldn't inherit, and are left out so that their
// unknown survivals don't multiply the outcomes. Everyone keeps their id.
pub fn as_asked(estate: Estate) -> Estate {
  in_play = people_in_play(estate)
  var asked = estate
  for id in 0..estate.family.people.size {
    if not in_play.has(id) { asked.family.set_fate(id, :died_earlier) }
  }

  asked
}

pub fn groups_in_play(estate: Estate) -> List<Group> {
  // The children of someone who is living are never asked about.
  claim every group in result { is_open(estate.family, group) }

  family = estate.family
  var groups: List<Group> = [:spouse]
  if is_married(family) and estate.value <= estate.code.rules().first_portion { return groups }

  groups += branches(family, :children)
  if any_line_is_living(family, :children) { return groups }

  if could_parents_inherit(estate) { groups.push(:parents) }
  if could_siblings_inherit(estate) { groups += branches(family, :siblings) }

  groups
}

spec fn is_open(family: Family, group: Group) -> Bool {
  :children_of(head) = group else return true
  head < family.people.size and family.people[head].fate != :living
}

// A group, and after it the children of each member who may not be there to inherit, and so on
// down.
fn branches(family: Family, top: Group) -> List<Group> {
  proved require is_open(family, top)
  claim every group in result { is_open(family, group) }

  var groups: List<Group> = [top]
  for id in family.members(top) {
    if family.people[id].fate != :living { groups += branches(family, :children_of(id)) }
  }

  groups
}

fn could_parents_inherit(estate: Estate) -> Bool {
  not spouse_takes_all(estate.family, estate.code.rules().beside_parents)
}

fn could_siblings_inherit(estate: Estate) -> Bool {
  rules = estate.code.rules()
  if spouse_takes_all(estate.family, rules.beside_siblings) { return false }

  rules.next_of_kin == :half_each or not any_line_is_living(estate.family, :parents)
}

fn spouse_takes_all(family: Family, part: Ratio) -> Bool {
  part == everything and is_married(family)
}

fn is_married(family: Family) -> Bool { any_line_is_living(family, :spouse) }

// Whether a member of the group, or someone below one, is known to be living.
fn any_line_is_living(family: Family, group: Group) -> Bool {
  not family.surviving_lines(group, family.known_alive()).is_empty()
}

// The descendants whose gifts could change a share. A gift is only weighed between brothers and
// sisters, so it takes two of them, each with a branch that could inherit.
pub fn gift_candidates(estate: Estate) -> List<Id> {
  if not estate.code.rules().counts_gifts or not groups_in_play(estate).has(:children) { return [] }

  family = estate.family
  branches(family, :children).flat_map(group => {
    rivals = family.surviving_lines(group, family.possibly_alive())
    if rivals.size >= 2 { rivals } else { [] }
  })
}
