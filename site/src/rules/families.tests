// Makes up whole families, and sits for the interview on their behalf.
import ./codes { Code }
import ./estate { Estate }
import ./family { Entry, Fate, Group, Person }
import ./interview { Question }
import ./money { Unit }

type Place = spouse | parent | sibling | child | below_latest | below(u8)
type Gift = nothing | small | large

pub data Relative { place: Place, fate: Fate, gift: Gift }

// Each first portion is here, with a cent either side of it. Some have odd cents.
pub table Wealth  | cents: Int {
  one_cent        | 1
  under_dunhollow | 29_999_99
  dunhollow       | 30_000_00
  over_dunhollow  | 30_000_01
  under_corrow    | 59_999_99
  corrow          | 60_000_00
  over_corrow     | 60_000_01
  under_aldermoor | 149_999_99
  aldermoor       | 150_000_00
  over_aldermoor  | 150_000_01
  odd             | 150_000_07
  even            | 765_432_00
  large           | 1_234_567_89
  huge            | 99_999_999_999_999
}

// Each person's name is their position. To keep the model quick, only five can be unknown.
pub fn grow(relatives: [Relative]) -> List<Person> {
  var people = List<Person>()
  for relative in relatives[..min(relatives.size, 16)] {
    group = group_for(relative.place, people)
    is_fifth = people.count(person => person.fate == :unknown) == 5
    fate = if relative.fate == :unknown and is_fifth { Fate.died_earlier } else { relative.fate }
    gift = if descends(group, people) { gift_cents(relative.gift) } else { 0 }
    people.push(Person { name: "{people.size}", fate, group, gift })
  }

  people
}

// A family with so many unknown survivals, all of which the interview asks about. Those people come
// first, so nobody living is above them, and all but a spouse are descendants, or else none is.
pub fn grow_uncertain(relatives: [Relative], unknown: Size, has_descendants: Bool) -> List<Person> {
  var people = List<Person>()
  for at, relative in relatives {
    place: Place = match relative.place {
      :parent | :sibling if has_descendants => :child
      :child if not has_descendants => :sibling
      :spouse | :parent if at >= unknown => :below_latest
      else => relative.place
    }

    found = group_for(place, people)
    group = if found == :siblings and has_descendants { Group.children } else { found }
    fate = if at < unknown {
      Fate.unknown
    } else if relative.fate == :unknown {
      :living
    } else {
      relative.fate
    }

    gift = if descends(group, people) { gift_cents(relative.gift) } else { 0 }
    people.push(Person { name: "{at}", fate, group, gift })
  }

  people
}

// Most of these are below a head who died earlier, so there are pools and gifts at every depth.
pub fn grow_deep(relatives: [Relative], top: Group) -> List<Person> {
  heads = List.filled(2, Relative {
    place: if top == :children { :child } else { :sibling },
    fate: :died_earlier,
    gift: :nothing,
  })

  var below = relatives.list()
  for at, edit relative in below {
    if relative.place is :parent | :sibling | :child { relative.place = :below(u8(at / 2)) }
  }

  grow(heads + below)
}

// Puts more missing people into groups that the interview asks about, until so many in play are
// unknown.
pub fn with_missing(
  take people: List<Person>,
  unknown: Size,
  extras: [u8],
  code: Code,
  wealth: Wealth,
) -> List<Person> {
  for extra in extras {
    estate = interviewed(people, code, wealth)
    if estate.family.people.count(person => person.fate == :unknown) == unknown { break }

    groups = interview.groups_in_play(estate).filter(group => group is not (:spouse | :parents))
    if groups.is_empty() { break }  // The spouse's first portion is the whole estate.

    group = in_truth(groups[Int(extra) % groups.size], estate)
    gift = if extra > 200 and descends(group, people) { gift_cents(:small) } else { 0 }
    people.push(Person { name: "{people.size}", fate: :unknown, group, gift })
  }

  people
}

// Opens some of the lists, whether or not they're in play.
pub fn with_open_lists(take people: List<Person>, picks: [u8]) -> List<Person> {
  heads = people.filter(person => person.group is not (:spouse | :parents)).map(position)
  groups = heads.map(head => Group.children_of(head)) + [Group.children, :siblings]
  for pick in picks {
    group = groups[Int(pick) % groups.size]
    if people.any(person => person.is_stand_in and person.group == group) { continue }
    people.push(Person { name: "{people.size}", fate: :unknown, group, is_stand_in: true })
  }

  people
}

type Shape = any_shape | descendants | siblings

pub data Sketch { shape: Shape, relatives: [Relative; 6], lists: [u8; 3] }

// A family with up to five unknown survivals, and up to three open lists.
pub fn Sketch.truth(self) -> List<Person> {
  named = match @shape {
    :any_shape => grow(@relatives)
    :descendants => grow_deep(@relatives, :children)
    :siblings => grow_deep(@relatives, :siblings)
  }

  with_open_lists(named, @lists)
}

table gift_cents(gift: Gift) -> Int {
  :nothing => 0
  :small   => 12_345_67
  :large   => 400_000_00
}

fn group_for(place: Place, people: [Person]) -> Group {
  heads = people.filter(person => person.group is not (:spouse | :parents)).map(position)
  match place {
    :spouse if not people.any(person => person.group == :spouse) => :spouse
    :parent if people.count(person => person.group == :parents) < 2 => :parents
    :child => :children
    :below_latest if heads.size > 0 => :children_of(heads[heads.size - 1])
    :below(pick) if heads.size > 0 => :children_of(heads[Int(pick) % heads.size])
    else => :siblings
  }
}

fn descends(group: Group, people: [Person]) -> Bool {
  if group is :children_of(head) {
    descends(people[head].group, people)
  } else {
    group == :children
  }
}

pub fn position(person: Person) -> Size { person.name.to_int() else panic("names are numbers") }

// Where each of the estate's seats is in the whole family.
pub fn positions(estate: Estate, truth: [Person]) -> List<Size> {
  people: List<Size> = estate.family.people.map(person => {
    if not person.is_stand_in { return position(person) }

    truth.find_where(it => it.is_stand_in and it.group == in_truth(person.group, estate))
      else panic("the list was opened")
  })

  people + [truth.size]
}

fn in_truth(asked: Group, estate: Estate) -> Group {
  if asked is :children_of(id) { :children_of(position(estate.family.people[id])) } else { asked }
}

pub fn answer(edit estate: Estate, question: Question, truth: [Person]) {
  :who(asked) = question else {
    for id in interview.gift_candidates(estate) {
      estate.family.set_gift(id, truth[position(estate.family.people[id])].gift else 0)
    }

    return
  }

  members = truth.filter(person => person.group == in_truth(asked, estate))
  named = members.filter(person => not person.is_stand_in)
  estate.family.set_open(asked, members.any(person => person.is_open_list()))
  estate.family.list(asked, named.map(person => Entry { name: person.name, fate: person.fate }))
}

pub fn finish(edit estate: Estate, truth: [Person]) {
  while interview.next_question(estate) is some(question) { answer(edit estate, question, truth) }
}

pub fn interviewed(truth: [Person], code: Code, wealth: Wealth, unit: Unit = :cent) -> Estate {
  var estate = Estate { deceased: "Pat", value: wealth.cents, code, unit }
  finish(edit estate, truth)
  estate
}
