part of interview

// This falls with each step up a branch.
pub spec fn depth_bound(group: Group) -> Int {
  if group is :children_of(head) { head + 1 } else { 0 }
}

spec fn is_under_any(family: Family, heads: [Id], group: Group) -> Bool {
  any id in heads {
    id < family.people.size
      and family.people[id].may_pass_down()
      and is_under(family, :children_of(id), group)
  }
}

proof fn under_a_member(family: Family, top: Group, members: [Id], group: Group) {
  require every id in members { id < family.people.size and family.people[id].group == top }
  require every id, person in family.people {
    if person.group == top { members.has(id) }
  }

  decreases depth_bound(group)
  claim is_under(family, top, group) == (group == top or is_under_any(family, members, group))

  if group is :children_of(head) and head < family.people.size {
    under_a_member(family, top, members, family.people[head].group)
  }
}

proof fn branches_are_apart(family: Family, top: Group, members: [Id], at: Int, group: Group) {
  require every id in members { id < family.people.size and family.people[id].group == top }
  require members.all_distinct(id => id) and 0 <= at < members.size
  require is_under(family, :children_of(members[at]), group)
  claim group != top and not is_under_any(family, members[..at], group)
}

spec fn is_under_a_consulted_group(estate: Estate, group: Group) -> Bool {
  group == :spouse
    or (group == :parents and is_in_play(estate, :parents))
    or (is_under(estate.family, :children, group) and is_in_play(estate, :children))
    or (is_under(estate.family, :siblings, group) and is_in_play(estate, :siblings))
}

spec fn has_one_top(family: Family, group: Group) -> Bool {
  not (is_under(family, :children, group) and is_under(family, :siblings, group))
}

proof fn in_play_by_top(estate: Estate, group: Group) {
  decreases depth_bound(group)
  claim is_in_play(estate, group) == is_under_a_consulted_group(estate, group)
    and has_one_top(estate.family, group)

  if group is :children_of(head) and head < estate.family.people.size {
    in_play_by_top(estate, estate.family.people[head].group)
  }
}

proof fn members_are_distinct(family: Family, groups: [Group]) {
  spec ids = groups.flat_map(group => family.members(group))

  require groups.all_distinct(group => group)
    and every group in groups { family.members(group) returns _ }

  claim ids.all_distinct(id => id)
  claim every id in ids {
    id < family.people.size and groups.has(family.people[id].group)
  }

  if groups.last() is some(last) {
    spec others = groups[..groups.size - 1]
    members_are_distinct(family, others)
  }
}
