// What people are called, and how they're related to the person who died.
import ../rules/family { Family, Id }
import ../rules/report { Report }

pub fn relation(family: Family, id: Id) -> Text {
  line = family.line_to(id)
  match (family.people[line[0]].group, line.size) {
    (:spouse, _) => "Spouse"
    (:parents, _) => "Parent"
    (:siblings, 1) => "Sibling"
    (:siblings, 2) => "Niece or nephew"
    (:siblings, 3) => "Sibling's grandchild"
    (:siblings, _) => "Sibling's descendant"
    (_, 1) => "Child"
    (_, 2) => "Grandchild"
    (_, 3) => "Great-grandchild"
    (_, generations) => "{generations - 2}× great-grandchild"
  }
}

// Such as "Ann, Ben and Cat".
pub fn joined(names: [Text]) -> Text {
  last = names.last() else return ""
  if names.size == 1 { last } else { "{names[..names.size - 1].join(", ")} and {last}" }
}

pub fn names(report: Report, ids: [Id]) -> Text { joined(ids.map(id => report.name(id))) }
