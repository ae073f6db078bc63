// The relatives who have been named so far, and how they're related to the person who died.
import json { Json }
import ./money { Cents }

// A person's position in `Family.people`.
pub type Id = Size

// Whether someone outlived the person whose estate this is.
pub table Fate | label: Str {
  living       | "Living"
  died_earlier | "Died earlier"
  unknown      | "Unknown"
}

// Everyone belongs to one group, and the interview asks about a group at a time.
pub type Group = spouse | children | parents | siblings | children_of(Id)

// `gift` is what they were given as an advance, and is none until that has been asked.
//
// A group that may have members besides those named is an open list, and has a stand-in for all of
// them, however many. The stand-in's fate is unknown while the list is open, and they count as
// having died once it's closed. In an outcome, they're alive if others are found.
pub data Person {
  name: Text,
  fate: Fate,
  group: Group,
  gift: Cents? = none,
  is_stand_in: Bool = false,
}

pub fn Person.is_open_list(self) -> Bool { @is_stand_in and @fate == :unknown }

// Whether their children could inherit in their place. A stand-in stands for those too.
pub fn Person.may_pass_down(self) -> Bool { @fate != :living and not @is_stand_in }

// Only a list of children or of siblings has no limit.
pub fn can_be_open(group: Group) -> Bool { group is not (:spouse | :parents) }

// A line of the answer to "Who is in this group?". It has an id if it's someone already named.
pub data Entry { id: Id? = none, name: Text = "", fate: Fate = :living }

// `listed` has the groups that have been asked about, which tells "nobody" from "not asked yet".
pub type Family { pub readonly people: List<Person> = [], listed: List<Group> = [] }
  // A child comes later than the head of their branch, so nobody is their own ancestor.
  claim every id, person in @people { fits_after(person.group, @people, id) }

  // Nobody is a spouse if someone before them is, so there's at most one.
  // allow(slow-guard): the inner loop only runs for a spouse, and a second one ends the test.
  claim every id, person in @people {
    person.group != :spouse or every earlier in 0..id { @people[earlier].group != :spouse }
  }

  // Nobody is known to be living who hasn't been named.
  claim every person in @people { is_well_placed(person) }

pub Family is Json

pub fn Family.new() -> Family { Family {} }

fn is_well_placed(person: Person) -> Bool {
  not person.is_stand_in or (person.fate != :living and can_be_open(person.group))
}

// Whether the group's head, if it has one, is among the first `count` people, and heads a branch.
fn fits_after(group: Group, people: [Person], count: Size) -> Bool {
  :children_of(head) = group else return true
  head < count <= people.size
    and people[head].group is not (:spouse | :parents)
    and not people[head].is_stand_in
}

pub fn Family.members(self, group: Group) -> List<Id> {
  claim every id in result { id < @people.size and @people[id].group == group }
  claim every id, person in @people {
    if person.group == group { result.has(id) }
  }

  claim result == range_list(0, @people.size).filter(id => @people[id].group == group)
  claim result.all_distinct(id => id)

  var found = List<Id>()
  for id, person in @people {
    if person.group == group { found.push(id) }
  }

  found
}

// The members of the group, without its stand-in.
pub fn Family.named(self, group: Group) -> List<Id> {
  @members(group).filter(id => not @people[id].is_stand_in)
}

// The group's stand-in, if it's an open list.
pub fn Family.open_list(self, group: Group) -> Id? {
  @members(group).first_where(id => @people[id].is_open_list())
}

pub fn Family.has_open_list(self) -> Bool { @people.any(person => person.is_open_list()) }

pub fn Family.has_listed(self, group: Group) -> Bool { @listed.has(group) }

// For each person, whether they or anyone below them is alive.
pub fn Family.lines_alive(self, is_alive: [Bool]) -> List<Bool> {
  require is_alive.size == @people.size
  claim result.size == @people.size
    and every id in 0..result.size { is_carried_up(self, is_alive, result, id) }

  // No line survives without a reason.
  claim every id in 0..result.size { has_reason(self, is_alive, result, id) }

  // Children come after their heads, so one pass from the end carries a survivor all the way up.
  var survives = is_alive.list()
  for id in reverse 0..@people.size {
    if survives[id] and @people[id].group is :children_of(head) { survives[head] = true }
  }

  survives
}

// Whether a line that survives makes its head's line survive too.
pub spec fn is_carried_up(family: Family, is_alive: [Bool], survives: [Bool], id: Id) -> Bool {
  follows_own_fate(family, is_alive, survives, id)
    and if survives[id] and family.people[id].group is :children_of(head) { survives[head] }
}

pub spec fn has_reason(family: Family, is_alive: [Bool], survives: [Bool], id: Id) -> Bool {
  not survives[id]
    or is_alive[id]
    or any child, person in family.people { person.group == :children_of(id) and survives[child] }
}

// A living person's line survives. Nobody is below a spouse, so theirs only does if they're alive.
spec fn follows_own_fate(family: Family, is_alive: [Bool], survives: [Bool], id: Id) -> Bool {
  if is_alive[id] or family.people[id].group == :spouse { survives[id] == is_alive[id] }
}

// The members of the group who are alive, or have someone alive below them.
pub fn Family.surviving_lines(self, group: Group, is_alive: [Bool]) -> List<Id> {
  spec lines = @lines_alive(is_alive)
  claim result
    == range_list(0, @people.size).filter(id => @people[id].group == group).filter(id => lines[id])

  survives = @lines_alive(is_alive)
  @members(group).filter(id => survives[id])
}

pub fn Family.known_alive(self) -> List<Bool> { @people.map(person => person.fate == :living) }

pub fn Family.possibly_alive(self) -> List<Bool> {
  @people.map(person => person.fate != :died_earlier)
}

// The people from the top of this person's branch down to the person, as in [son, granddaughter].
pub fn Family.line_to(self, id: Id) -> List<Id> {
  if @people[id].group is :children_of(head) { @line_to(head) + [id] } else { [id] }
}

pub fn Family.entries(self, group: Group) -> List<Entry> {
  @named(group).map(id => Entry { id, name: @people[id].name, fate: @people[id].fate })
}

// Makes `entries` all who are named in the group. Someone who is left out goes, with all who
// descend from them, and those after them get new ids. Returns each one's new id, or none if
// they've gone.
pub fn Family.list(edit self, group: Group, entries: [Entry]) -> ignorable List<Id?> {
  require fits_after(group, @people, @people.size)
  require group != :spouse or entries.size <= 1

  members = @named(group)
  var people = copy @people
  for at, entry in entries {
    invariant people.size >= @people.size and every id, person in people {
      if id < @people.size { person.group == @people[id].group } else { person.group == group }
    }

    // Each entry either adds someone or keeps them, so a lone spouse's can't do both.
    invariant people.size <= @people.size + at
    invariant people.size < @people.size + at
      or every done in entries[..at] { not (done.id is some(id) and members.has(id)) }

    if entry.id is some(id) and members.has(id) {
      people[id].name = entry.name
      people[id].fate = entry.fate
    } else {
      people.push(Person { name: entry.name, fate: entry.fate, group })
    }
  }

  if not @listed.has(group) { @listed.push(group) }
  @keep(people, members.filter(id => not entries.any(entry => entry.id == id)))
}

// Says whether the group may have members besides those named. Nobody's id changes.
pub fn Family.set_open(edit self, group: Group, is_open: Bool) {
  require fits_after(group, @people, @people.size) and (can_be_open(group) or not is_open)

  stand_ins = @members(group).filter(id => @people[id].is_stand_in)
  for id in stand_ins {
    @set_fate(id, if is_open { :unknown } else { :died_earlier })
  }

  if is_open and stand_ins.is_empty() {
    @people.push(Person { name: "", fate: :unknown, group, is_stand_in: true })
  }
}

pub fn Family.set_fate(edit self, id: Id, fate: Fate) {
  require fate != :living or not @people[id].is_stand_in

  @people[id].fate = fate
}

pub fn Family.set_gift(edit self, id: Id, gift: Cents) { @people[id].gift = gift }

// Makes the family of all who are named, but for those removed and their descendants. A spouse who
// is being replaced is named beside the new one, so they can't be put in the family first.
fn Family.keep(edit self, named: [Person], removed: [Id]) -> List<Id?> {
  proved require every id, person in named { fits_after(person.group, named, id) }
  proved require every person in named { is_well_placed(person) }
  proved require every id, person in named {
    person.group != :spouse
      or every earlier in 0..id { named[earlier].group != :spouse or removed.has(earlier) }
  }

  var people = List<Person>(), new_ids = List<Id?>()
  for id, person in named {
    invariant new_ids.size == id
    invariant every old_id, new_id in new_ids {
      if new_id is some(at) and fits_after(:children_of(old_id), named, id) {
        fits_after(:children_of(at), people, people.size)
      }
    }

    if not removed.has(id) and renumbered(person.group, new_ids) is some(group) {
      new_ids.push(people.size)
      people.push(Person { ..person, group })
    } else {
      new_ids.push(none)
    }
  }

  self = Family { people, listed: @listed.filter_map(group => renumbered(group, new_ids)) }
  new_ids
}

// This is none if the group's head has been removed.
pub fn renumbered(group: Group, new_ids: [Id?]) -> Group? {
  :children_of(head) = group else return group
  :children_of(try try new_ids.get(head))
}
