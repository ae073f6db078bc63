// What to call each relative. Families reuse names, and an answer or a payment mustn't go to the
// wrong John.
import unicode
import ./direction { set_apart }
import ./estate { Estate }
import ./family { Family, Group, Person }

// The name of the person who died, as the page writes it.
pub fn deceased(estate: Estate) -> Text { set_apart(estate.deceased) }

// A name for each person. One that's shared is followed by its place in the family, as in "John
// (Ann's child)", and then by a number if that isn't enough. A stand-in has the name of their list.
pub fn names(estate: Estate) -> List<Text> {
  claim result.size == estate.family.people.size

  // No two read alike, and none reads like that of the person who died.
  claim every later, name in result {
    as_read(name) != as_read(estate.deceased)
      and every earlier in 0..later { as_read(result[earlier]) != as_read(name) }
  }

  var found = List<Text>(), taken = Set<Text>()
  taken.add(as_read(estate.deceased))
  for id, own in with_places(estate) {
    invariant taken.has(as_read(estate.deceased))
      and every name in found { taken.has(as_read(name)) }

    person = estate.family.people[id]
    placed = if person.is_stand_in { list_name(estate, person.group, found) } else { own }
    var name = copy placed, number = 1
    while taken.has(as_read(name)) {
      number += 1
      name = "{placed} no. {number}"
    }

    taken.add(as_read(name))
    found.push(name)
  }

  found
}

// A head comes before their children, so their name is among the `earlier` ones.
fn list_name(estate: Estate, group: Group, earlier: [Text]) -> Text {
  if group is :children_of(head) { return "{earlier[head]}'s children" }

  "{deceased(estate)}'s {if group == :siblings { "siblings" } else { "children" }}"
}

fn with_places(estate: Estate) -> List<Text> {
  claim result.size == estate.family.people.size

  var uses = Map<Text, Int>()
  uses[as_read(estate.deceased)] = 1
  for person in estate.family.people { uses.get_or_insert(as_read(person.name), 0) += 1 }

  estate.family.people.map(person => if uses.get(as_read(person.name)) == 1 {
    set_apart(person.name)
  } else {
    "{set_apart(person.name)} ({place(estate.family, person)})"
  })
}

fn place(family: Family, person: Person) -> Text {
  match person.group {
    :spouse => "spouse"
    :children => "child"
    :parents => "parent"
    :siblings => "sibling"
    :children_of(head) => "{set_apart(family.people[head].name)}'s child"
  }
}

// Capitals don't tell two people apart, and a page shows a run of spaces as one.
fn as_read(name: Str) -> Text {
  unicode.name_key(direction.without_isolates(name)).words().list().join(" ")
}
