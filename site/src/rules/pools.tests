import big
import ./helpers { estate_of, id_of, list, list_children }

fn parts(estate: Estate, pot: Int, names: [Str]) -> List<Int?> {
  all = share_out(estate, big.Integer.from_int(pot))
  names.map(name => part_for(all, id_of(estate.family, name)).to_int())
}

test "with nothing in doubt, the parts are those that the code gives" {
  var estate = estate_of(1, :corrow, children: "Ann, Ben+, Cat+, Dan+")
  list_children(edit estate.family, "Ben", "Eve")
  list_children(edit estate.family, "Cat", "Fay, Gus+")
  list_children(edit estate.family, "Gus", "Hal, Ivy")
  expect parts(estate, 900, ["Ann", "Eve", "Fay", "Hal"]) == [300, 200, 200, 100]
}

test "a missing head's part isn't pooled, but their children are counted as sharing" {
  var estate = estate_of(1, :corrow, children: "Ann, Ben+, Cat?")
  list_children(edit estate.family, "Ben", "Dan")
  list_children(edit estate.family, "Cat", "Eve, Fay?")
  expect parts(estate, 900, ["Ann", "Dan", "Eve"]) == [300, 100, 0]
}

test "nor is the part of a branch that may have died out" {
  var estate = estate_of(1, :corrow, children: "Ann+, Ben+, Cat+")
  list_children(edit estate.family, "Ann", "Dan")
  list_children(edit estate.family, "Ben", "Eve")
  list_children(edit estate.family, "Cat", "Fay?")
  expect parts(estate, 900, ["Dan", "Eve"]) == [200, 200]
}

test "a sibling's children have a pool only if no descendant or parent could be living" {
  var estate = estate_of(1, :corrow)
  list(edit estate.family, :siblings, "Sis+, Bro?")
  list_children(edit estate.family, "Sis", "Nia")
  expect parts(estate, 900, ["Nia"]) == [450]
  list(edit estate.family, each(Group.children, Group.parents), "Max?")
  expect parts(estate, 900, ["Nia"]) == [0]
}

test "nobody is sure of a pool that an open list might share, or of any after it" {
  var estate = estate_of(1, :corrow, children: "Ann, Ben+, Jon?")
  list_children(edit estate.family, "Ben", "Eve, Fay+")
  list_children(edit estate.family, "Fay", "Gus")
  list_children(edit estate.family, "Jon", "...")
  expect parts(estate, 900, ["Ann", "Eve", "Gus"]) == [300, 0, 0]
  estate.family.set_fate(id_of(estate.family, "Jon"), :living)
  expect parts(estate, 900, ["Ann", "Eve", "Gus"]) == [300, 150, 150]
}
