import ./helpers { id_of, list, list_children }

fn three_generations() -> Family {
  var family = Family()
  list(edit family, :children, "Ann+, Ben+")
  list_children(edit family, "Ann", "Cat+")
  list_children(edit family, "Cat", "Dan")
  list_children(edit family, "Ben", "Eve")
  family
}

fn line_names(family: Family, name: Str) -> List<Text> {
  family.line_to(id_of(family, name)).map(id => family.people[id].name)
}

test "a group with nobody in it is told from one that hasn't been asked about" {
  var family = Family()
  list(edit family, :spouse, "")
  expect family.has_listed(:spouse) and not family.has_listed(:children)
}

test "correcting someone keeps their gift and their descendants" {
  var family = three_generations()
  family.set_gift(0, 500)
  var entries = family.entries(:children)
  entries[0] = Entry { ..entries[0], name: "Anna", fate: :unknown }
  family.list(:children, entries)

  expect family.people[0] == Person { name: "Anna", fate: :unknown, group: :children, gift: 500 }
  expect line_names(family, "Dan") == ["Anna", "Cat", "Dan"]
}

test "removing someone removes their branch, and leaves the others under the right heads" {
  var family = three_generations()
  family.list(:children, [family.entries(:children)[1], Entry { name: "Fay", fate: :unknown }])

  expect family.people.map(person => person.name) == ["Ben", "Eve", "Fay"]
  expect line_names(family, "Eve") == ["Ben", "Eve"]
  expect family.has_listed(:children_of(id_of(family, "Ben")))
  expect not family.has_listed(:children_of(id_of(family, "Fay")))
}

test "a saved family in which someone is their own ancestor isn't read" {
  family = three_generations()
  saved = json.encode(family)
  expect json.try_decode<Family>(saved) == family
  expect json.try_decode<Family>(saved.replace(`"children_of":2`, `"children_of":3`)) is none
}

test "a list stays open through corrections, and goes with its head" {
  var family = three_generations()
  family.set_open(:children_of(id_of(family, "Ben")), true)
  expect family.entries(:children_of(id_of(family, "Ben"))).map(entry => entry.name) == ["Eve"]

  family.list(:children, family.entries(:children)[1..])
  bens = Group.children_of(id_of(family, "Ben"))
  family.list(bens, [])
  expect family.open_list(bens) is not none and family.open_list(:children) is none

  family.list(:children, [])
  expect family.people == []
}

test "a list can be closed and opened again, and has one stand-in at most" {
  var family = three_generations()
  family.set_open(:children, false)
  expect family == three_generations()

  for is_open in [true, true, false, true, false] {
    family.set_open(:children, is_open)
    expect (family.open_list(:children) is not none) == is_open and family.people.size == 6
  }
}

test "a saved stand-in isn't read if they're living, a parent or the head of a branch" {
  var family = Family()
  list(edit family, :siblings, "... Ann")
  saved = json.encode(family)
  expect json.try_decode<Family>(saved) == family

  (before, after) = each(
    (`"unknown"`, `"living"`),
    (`"unknown","group":"siblings"`, `"unknown","group":"parents"`),
    (`"living","group":"siblings"`, `"living","group":{"children_of":0}`),
  )

  expect json.try_decode<Family>(saved.replace(before, after)) is none
}

type Relation = spouse | children | parents | siblings

test "a saved family is read unless it has a second spouse" (people: List<(Relation, Fate)>) {
  saved = people.map(((relation, fate)) => {
    "\{\"name\":\"Jo\",\"fate\":\"{fate.name}\",\"group\":\"{relation.name}\"\}"
  })

  read = json.try_decode<Family>("\{\"people\":[{saved.join(",")}]\}")
  expect (read is not none) == (people.count(person => person.0 == :spouse) <= 1)
}

type Change =
  | add_child
  | add_sibling
  | add_below(head: u8)
  | remove(who: u8)
  | correct(who: u8, fate: Fate)
  | give(who: u8, cents: u8)

// The model has no ids to renumber. Each person has their whole line, as in "children 0 3".
data Kin { line: Text, fate: Fate = :living, gift: Cents? = none, is_asked_about: Bool = false }

fn described(family: Family, id: Id) -> Kin {
  line = family.line_to(id)
  top = if family.people[line[0]].group == :children { "children" } else { "siblings" }
  Kin {
    line: "{top} {line.map(at => family.people[at].name).join(" ")}",
    fate: family.people[id].fate,
    gift: family.people[id].gift,
    is_asked_about: family.has_listed(:children_of(id)),
  }
}

fn add(edit family: Family, group: Group, name: Str) {
  family.list(group, family.entries(group) + [Entry { name }])
}

test "after any corrections, everyone is still in their own branch with their own answers" (
  changes: List<Change>,
) {
  var family = Family(), model = List<Kin>()
  for name, change in changes {
    match change {
      :add_child => {
        add(edit family, :children, "{name}")
        model.push(Kin { line: "children {name}" })
      }
      :add_sibling => {
        add(edit family, :siblings, "{name}")
        model.push(Kin { line: "siblings {name}" })
      }
      _ if model.is_empty() => {}
      :add_below(head) => {
        id = Int(head) % model.size
        add(edit family, :children_of(id), "{name}")
        model[id].is_asked_about = true
        model.push(Kin { line: "{model[id].line} {name}" })
      }
      :remove(who) => {
        id = Int(who) % model.size
        (group, gone) = (family.people[id].group, "{model[id].line} ")
        family.list(group, family.entries(group).filter(entry => entry.id != id))
        model.retain(kin => not "{kin.line} ".starts_with(gone))
      }
      :correct(who, fate) => {
        id = Int(who) % model.size
        group = family.people[id].group
        family.list(group, family.entries(group)
          .map(entry => if entry.id == id { Entry { ..entry, fate } } else { entry }))
        model[id].fate = fate
      }
      :give(who, cents) => {
        id = Int(who) % model.size
        family.set_gift(id, Int(cents))
        model[id].gift = Int(cents)
      }
    }

    expect List.filled_by(family.people.size, id => described(family, id)) == model
  }
}
