import big
import ./codes { Code }
import ./helpers { estate_of, give, list, list_children }

// Who gets how many dollars. Every estate here divides into whole ones.
fn divided(estate: Estate) -> Text {
  amounts = divide(estate, estate.family.known_alive(), big.Integer.from_int(1)).amounts
  names = estate.family.people.map(person => person.name) + ["State"]
  var heirs = List<Text>()
  for at, amount in amounts {
    cents = amount.to_int() else panic("it fits")
    if cents > 0 { heirs.push("{names[at]} {cents / 100}") }
  }

  heirs.join(", ")
}

fn with_children(code: Code, children: Str) -> Text {
  divided(estate_of(390_000, code, spouse: "Sam", children: children))
}

fn childless(code: Code, spouse: Str, parents: Str, siblings: Str) -> Text {
  var estate = estate_of(240_000, code, spouse: spouse)
  list(edit estate.family, :parents, parents)
  list(edit estate.family, :siblings, siblings)
  divided(estate)
}

test "the spouse has a first portion, and then a part of the rest" {
  expect with_children(:aldermoor, "Ann, Ben") == "Sam 270000, Ann 60000, Ben 60000"
  expect with_children(:brackwater, "Ann, Ben") == "Sam 130000, Ann 130000, Ben 130000"
  expect with_children(:corrow, "Ann, Ben") == "Sam 225000, Ann 82500, Ben 82500"
}

test "in Dunhollow the spouse shares as a child does, but never has less than a quarter" {
  expect with_children(:dunhollow, "Ann, Ben+") == "Sam 210000, Ann 180000"
  expect with_children(:dunhollow, "Ann, Ben") == "Sam 150000, Ann 120000, Ben 120000"
  expect with_children(:dunhollow, "A, B, C, D") == "Sam 120000, A 67500, B 67500, C 67500, D 67500"
}

test "a small estate all goes in the first portion" {
  expect divided(estate_of(90_000, :aldermoor, spouse: "Sam", children: "Ann")) == "Sam 90000"
}

test "a branch with nobody living takes nothing, and doesn't shrink the others" {
  var estate = estate_of(900, :aldermoor, spouse: "Sam+", children: "Ann, Ben+, Cat")
  list_children(edit estate.family, "Ben", "Dan+")
  expect divided(estate) == "Ann 450, Cat 450"
}

test "cousins share by branch, except in Corrow, where they share equally" {
  var estate = estate_of(900, :aldermoor, children: "Ann, Ben+, Cat+")
  list_children(edit estate.family, "Ben", "Dan")
  list_children(edit estate.family, "Cat", "Eve, Fay+")
  list_children(edit estate.family, "Fay", "Gus, Hal")
  expect divided(estate) == "Ann 300, Dan 300, Eve 150, Gus 75, Hal 75"
  expect divided(Estate { ..estate, code: :corrow })
    == "Ann 300, Dan 200, Eve 200, Gus 100, Hal 100"
}

test "a gift counts against its holder's branch, where the code counts gifts" {
  var estate = estate_of(900, :aldermoor, children: "Ann, Ben+")
  list_children(edit estate.family, "Ben", "Cat, Dan")
  give(edit estate, "Ben", 300_00)
  give(edit estate, "Dan", 100_00)
  expect divided(estate) == "Ann 600, Cat 200, Dan 100"
  expect divided(Estate { ..estate, code: :dunhollow }) == "Ann 450, Cat 225, Dan 225"

  give(edit estate, "Ben", 5000_00)
  expect divided(estate) == "Ann 900"
}

test "a gift to a branch that has died out isn't counted" {
  var estate = estate_of(900, :aldermoor, children: "Ann, Ben+, Cat")
  give(edit estate, "Ben", 300_00)
  expect divided(estate) == "Ann 450, Cat 450"
}

test "with no descendants, the spouse shares with parents or siblings as the code says" {
  expect childless(:aldermoor, "Sam", "Mum", "Sis") == "Sam 240000"
  expect childless(:brackwater, "Sam", "Mum", "Sis") == "Sam 120000, Mum 60000, Sis 60000"
  expect childless(:corrow, "Sam", "Mum", "Sis") == "Sam 195000, Mum 45000"
  expect childless(:corrow, "Sam", "Mum+", "Sis") == "Sam 240000"
  expect childless(:dunhollow, "Sam", "Mum+", "Sis") == "Sam 170000, Sis 70000"
  expect childless(:dunhollow, "Sam", "Mum+", "Sis+") == "Sam 240000"
}

test "parents come before siblings, except in Brackwater, and the state comes last" {
  expect childless(:aldermoor, "", "Mum, Dad", "Sis") == "Mum 120000, Dad 120000"
  expect childless(:brackwater, "", "Mum, Dad", "Sis") == "Mum 60000, Dad 60000, Sis 120000"
  expect childless(:brackwater, "", "Mum+", "Sis, Bro") == "Sis 120000, Bro 120000"
  expect childless(:brackwater, "Sam+", "Mum+", "Sis+") == "State 240000"
}
