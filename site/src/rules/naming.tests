import ./family { Entry }
import ./helpers { estate_of, list, list_children }

test "only a name that's shared is given its place" {
  var estate = estate_of(9, :corrow, spouse: "Sam", children: "Ann+, Pat, Jo")
  list_children(edit estate.family, "Ann", "SAM, Eve")
  list(edit estate.family, :parents, "Jo")
  list(edit estate.family, :siblings, "Jo")
  expect names(estate) == [
    "Sam (spouse)",
    "Ann",
    "Pat (child)",
    "Jo (child)",
    "SAM (Ann's child)",
    "Eve",
    "Jo (parent)",
    "Jo (sibling)",
  ]
}

test "those who share a place too are numbered" {
  var estate = estate_of(9, :corrow)
  estate.family.list(:children, ["Jo Li", "Jo  Li", "Jo Li (child)"].map(name => Entry { name }))
  expect names(estate) == ["Jo Li (child)", "Jo  Li (child) no. 2", "Jo Li (child) no. 3"]
}

test "an open list is named for its head" {
  var estate = estate_of(9, :corrow, children: "Jo+, Jo+ ...")
  list(edit estate.family, :children_of(2), "...")
  list(edit estate.family, :siblings, "...")
  expect names(estate) == [
    "Pat's children",
    "Jo (child)",
    "Jo (child) no. 2",
    "Jo (child) no. 2's children",
    "Pat's siblings",
  ]
}

test "each part of a name is set apart, and that doesn't hide a namesake" {
  var estate = estate_of(9, :corrow, children: "דן+")
  estate.family.list(:children_of(0), ["דן", "\u{2068}דן\u{2069}"].map(name => Entry { name }))
  dan = "\u{2068}דן\u{2069}"
  expect names(estate) == ["{dan} (child)", "{dan} ({dan}'s child)", "{dan} ({dan}'s child) no. 2"]
}
