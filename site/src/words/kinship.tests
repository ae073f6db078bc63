import ../rules/helpers { list, list_children }

// A single line of descent, five generations long.
fn relations_below(top: family.Group) -> List<Text> {
  var line = Family()
  list(edit line, top, "P0+")
  for generation in 0..4 {
    list_children(edit line, "P{generation}", "P{generation + 1}+")
  }

  List.filled_by(5, id => relation(line, id))
}

test "each generation has its name" {
  expect relations_below(:children)
    == ["Child", "Grandchild", "Great-grandchild", "2× great-grandchild", "3× great-grandchild"]
  expect relations_below(:siblings)[..4]
    == ["Sibling", "Niece or nephew", "Sibling's grandchild", "Sibling's descendant"]
}
