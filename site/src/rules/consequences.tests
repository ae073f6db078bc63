import ./helpers { estate_of, list, list_children, report_on }

spec fn as_divided(found: Report) -> Divided {
  in_outcome(found, found.settlement.outcomes[0], found.settlement.outcomes[0].is_alive)
}

// The claims about whoever is found would say nothing if no family could meet their condition.
test "a family with others named in it is one that the estate could prove to be" {
  var estate = estate_of(1, :corrow, children: "Ann, Jon?")
  list_children(edit estate.family, "Jon", "...")
  var full = copy estate
  list_children(edit full.family, "Jon", "Eve, Fay+")
  list_children(edit full.family, "Fay", "Gus")
  full.family.set_fate(1, :died_earlier)
  found = report_on(full)
  claim could_prove_to_be(as_divided(found), estate, [0, 1, 2, 6])
  claim as_it_proves(as_divided(found), estate, [0, 1, 2, 6]) == [true, false, true]
}
