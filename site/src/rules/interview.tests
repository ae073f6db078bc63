import ./codes { Code }
import ./helpers { estate_of, id_of, list, list_children }

fn asked(estate: Estate) -> Text {
  topics = questions(estate).map(question => match question {
    :who(:children_of(id)) => estate.family.people[id].name
    :who(:spouse) => "spouse"
    :who(:children) => "children"
    :who(:parents) => "parents"
    :who(:siblings) => "siblings"
    :gifts => "gifts"
  })

  topics.join(" ")
}

test "it starts with the spouse" {
  estate = Estate { deceased: "Pat", value: 100, code: :corrow }
  expect next_question(estate) == :who(:spouse)
}

test "it descends only where the head died earlier or may have, and finishes a branch first" {
  var estate = estate_of(500_000, :corrow, children: "Ann, Ben+, Cat?")
  list_children(edit estate.family, "Ben", "Dan+, Eve")
  expect asked(estate) == "spouse children Ben Dan Cat"
  expect next_question(estate) == :who(:children_of(id_of(estate.family, "Dan")))
}

test "one living descendant, however far down, rules out parents and siblings" {
  var estate = estate_of(500_000, each(Code.aldermoor, Code.brackwater), children: "Ann?")
  expect asked(estate) == "spouse children Ann parents siblings"
  list_children(edit estate.family, "Ann", "Ben")
  expect asked(estate) == "spouse children Ann"
  expect next_question(estate) is none
}

test "a spouse rules out the relatives whom the code puts after them" {
  expect asked(estate_of(500_000, :aldermoor, spouse: "Sam")) == "spouse children"
  expect asked(estate_of(500_000, :corrow, spouse: "Sam")) == "spouse children parents"
  expect asked(estate_of(500_000, :dunhollow, spouse: "Sam")) == "spouse children parents siblings"
  expect asked(estate_of(500_000, :aldermoor, spouse: "Sam?")) == "spouse children parents siblings"
}

test "nothing more is asked when the spouse's first portion is the whole estate" {
  expect asked(estate_of(150_000, :aldermoor, spouse: "Sam", children: "Ann, Ben")) == "spouse"
  expect asked(estate_of(150_001, :aldermoor, spouse: "Sam", children: "Ann")) == "spouse children"
  expect asked(estate_of(100, :aldermoor, spouse: "Sam?", children: "Ann")) == "spouse children"
}

test "a living parent rules out siblings, unless the code has them share" {
  var estate = estate_of(500_000, :aldermoor)
  list(edit estate.family, :parents, "Mum, Dad+")
  expect asked(estate) == "spouse children parents"
  expect asked(Estate { ..estate, code: :brackwater }) == "spouse children parents siblings"
  estate.family.set_fate(id_of(estate.family, "Mum"), :unknown)
  expect asked(estate) == "spouse children parents siblings"
}

test "gifts are asked about only between brothers and sisters whose branches could inherit" {
  var estate = estate_of(500_000, :aldermoor, children: "Ann, Ben+")
  list_children(edit estate.family, "Ben", "")
  expect asked(estate) == "spouse children Ben"

  list_children(edit estate.family, "Ben", "Cat")
  expect gift_candidates(estate).map(id => estate.family.people[id].name) == ["Ann", "Ben"]
  expect next_question(estate) == :gifts
  expect next_question(Estate { ..estate, code: :corrow }) is none

  for id in gift_candidates(estate) { estate.family.set_gift(id, 0) }
  expect next_question(estate) is none
}

test "the children of someone who turns out to be living are no longer in play" {
  var estate = estate_of(500_000, :corrow, children: "Ann?")
  list_children(edit estate.family, "Ann", "Ben")
  expect people_in_play(estate) == [0, 1]
  estate.family.set_fate(0, :living)
  expect people_in_play(estate) == [0]
}

test "an open list is treated like someone unknown, but has no children to ask about" {
  expect asked(estate_of(500_000, :corrow, children: "...")) == "spouse children parents siblings"
  expect asked(estate_of(500_000, :corrow, children: "Ann ...")) == "spouse children"

  var estate = estate_of(500_000, :corrow, children: "Ben+")
  list_children(edit estate.family, "Ben", "...")
  expect asked(estate) == "spouse children Ben parents siblings"
}

fn givers(estate: Estate) -> List<Text> {
  gift_candidates(estate).map(id => estate.family.people[id].name)
}

test "gifts are asked about if they would count were others found" {
  expect givers(estate_of(500_000, :brackwater, children: "...")) == []
  expect givers(estate_of(500_000, :brackwater, children: "Ann ...")) == ["Ann"]

  var estate = estate_of(500_000, :brackwater, children: "Ann, Ben+")
  list_children(edit estate.family, "Ben", "...")
  expect givers(estate) == ["Ann", "Ben"]
  list_children(edit estate.family, "Ben", "")
  expect givers(estate) == []
}
