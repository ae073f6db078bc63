import ./helpers { id_of, list, list_children }

fn three_generations() -> Family {
  var family = Family()
  list(edit family, :children, "Ann+, Ben+")
  list_children(edit family, "Ann", "Cat+")
  list_children(edit family, "Cat", "Dan")
  list_children(edit family, "Ben", "Eve")
  family
}

fn line_names(family: Family, name: Str) -> List<Text> {
  family.line_to(id_of(family, name)).map(id => family.people[id].name)
}

test "a group with nobody in it is told from one that hasn't been asked about" {
  var family = Family()
  list(edit family, :spouse, "")
  expect family.has_listed(:spouse) and not family.has_listed(:children)
}

test "correcting someone keeps their gift and their descendants" {
  var family = three_generations()
  family.set_gift(0, 500)
  var entries = family.entries(:children)
  entries[0] = Entry { ..entries[0], name: "Anna", fate: :unknown }
  family.list(:children, entries)

  expect family.people[0] == Person { name: "Anna", fate: :unknown, group: :children, gift: 500 }
  expect line_names(family, "Dan") == ["Anna", "Cat", "Dan"]
}

test "removing someone removes their branch, and leaves the others under the right heads" {
  var family = three_generations()
  family.list(:children, [family.entries(:children)[1], Entry { name: "Fay", fate: :unknown }])

  expect family.people.map(person => person.name) == ["Ben", "Eve", "Fay"]
  expect line_names(family, "Eve") == ["Ben", "Eve"]
  expect family.has_listed(:children_of(id_of(family, "Ben")))
  expect not family.has_listed(:children_of(id_of(family, "Fay")))
}

test "a saved family in which someone is their own ancestor isn't read" {
  family = three_generations()
  saved = json.encode(family)
  expect json.try_decode<Family>(saved) == family
  expect json.try_decode<Family>(saved.replace(`"children_of":2`, `"children_of":3`)) is none
}
