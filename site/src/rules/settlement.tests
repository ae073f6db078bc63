import ./helpers { estate_of, id_of, list, list_children }

// Each estate here is small, so this is in cents.
fn paid(estate: Estate) -> Text {
  settlement = settle(estate)
  names = estate.family.people.map(person => person.name) + ["State"]
  var heirs = List<Text>()
  for at, share in settlement.shares {
    if share.cents > 0 { heirs.push("{names[at]} {share.cents}") }
  }

  (heirs + ["held {settlement.held.cents}"]).join(", ")
}

test "thirds of a dollar add up to a dollar" {
  expect paid(estate_of(1, :corrow, children: "Ann, Ben, Cat")) == "Ann 34, Ben 33, Cat 33, held 0"
}

test "the share of someone who may be alive is held" {
  expect paid(estate_of(9, :corrow, children: "Ann, Ben?, Cat")) == "Ann 300, Cat 300, held 300"
}

test "their children get nothing until it's known" {
  var estate = estate_of(9, :corrow, children: "Ann, Ben?")
  list_children(edit estate.family, "Ben", "Cat")
  expect paid(estate) == "Ann 450, held 450"
}

test "the spouse is paid the part that doesn't depend on a missing child" {
  var estate = estate_of(6, :brackwater, spouse: "Sam", children: "Ann?")
  list(edit estate.family, :parents, "Mum")
  expect paid(estate) == "Sam 200, held 400"
}

test "a missing spouse holds up the first portion, and their part of the rest" {
  estate = estate_of(150_010, :aldermoor, spouse: "Sam?", children: "Ann")
  expect paid(estate) == "Ann 500, held 15000500"
}

test "an heir's worst outcome isn't always that the missing person is alive" {
  // Dan has $6 if Ben is alive. If not, he shares a pool of $12 with Ben's three children.
  var estate = estate_of(18, :corrow, children: "Ann, Ben?, Cat+")
  list_children(edit estate.family, "Ben", "Eve, Fay, Gus")
  list_children(edit estate.family, "Cat", "Dan")
  expect paid(estate) == "Ann 600, Dan 300, held 900"
}

test "an odd cent that could go to someone else is held too" {
  // Ben has a third either way. He gets the odd cent if Ann is alive, but not if her children
  // share.
  var estate = estate_of(1, :aldermoor, children: "Ben, Cat, Ann?")
  list_children(edit estate.family, "Ann", "Dan, Eve")
  expect paid(estate) == "Ben 33, Cat 33, held 34"
}

test "the state waits while anyone could be alive" {
  expect paid(estate_of(1, :corrow, children: "Ann?")) == "held 100"
  expect paid(estate_of(1, :corrow, children: "Ann+")) == "State 100, held 0"
}

test "an open list holds up its own branch, and every odd cent" {
  var estate = estate_of(1, :brackwater, children: "Ann, Ben+, Cy")
  list_children(edit estate.family, "Ben", "Eve ...")
  expect paid(estate) == "Ann 33, Cy 33, held 34"
}

test "it holds up a whole pool, and those after it, but not those before" {
  var estate = estate_of(9, :corrow, children: "Ann, Ben+, Jon+")
  list_children(edit estate.family, "Ben", "Eve, Fay+")
  list_children(edit estate.family, "Fay", "Gus")
  list_children(edit estate.family, "Jon", "...")
  expect paid(estate) == "Ann 300, held 600"
}

test "a spouse who counts as a child is sure of a quarter" {
  estate = estate_of(30_012, :dunhollow, spouse: "Sam", children: "Ann ...")
  expect paid(estate) == "Sam 3000300, held 900"
}

test "fractions stay exact when they outgrow 64 bits" {
  var estate = estate_of(1, :aldermoor, children: "Kept0, Head0+")
  for depth in 0..70 {
    list_children(edit estate.family, "Head{depth}", "Kept{depth + 1}, Head{depth + 1}+")
  }

  settlement = settle(estate)
  last = settlement.shares[id_of(estate.family, "Kept70")].exact
  expect last.shl(70) == settlement.per_cent.mul_int(100)
}

fn in_dollars(estate: Estate, odd_cents: Int = 0) -> Estate {
  Estate { ..estate, value: estate.value + odd_cents, unit: :dollar }
}

test "in whole dollars, an odd dollar that could go to someone else is held" {
  var estate = estate_of(100, :aldermoor, children: "Ben, Cat, Ann?")
  list_children(edit estate.family, "Ann", "Dan, Eve")
  expect paid(in_dollars(estate)) == "Ben 3300, Cat 3300, held 3400"
}

test "in whole dollars, an open list holds up every odd dollar, and the estate's cents" {
  var estate = estate_of(101, :brackwater, children: "Ann, Ben+, Cy")
  list_children(edit estate.family, "Ben", "Eve ...")
  expect paid(in_dollars(estate, odd_cents: 50)) == "Ann 3300, Cy 3300, held 3550"
}

test "in whole dollars, the estate's odd cents are paid and not held, if nothing is unknown" {
  expect paid(in_dollars(estate_of(101, :corrow, children: "Ann, Ben, Cat"), odd_cents: 50))
    == "Ann 3400, Ben 3400, Cat 3350, held 0"
  expect paid(in_dollars(estate_of(900, :aldermoor, spouse: "Sam", children: "Ann"), odd_cents: 1))
    == "Sam 90001, held 0"
}
