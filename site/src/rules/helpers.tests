import ./codes { Code }
import ./estate { Estate }
import ./family { Entry, Family, Group, Id }
import ./fraction
import ./grains { Grains }
import ./interview
import ./model { Exact }
import ./money { Cents }
import ./report { Report }
import ./settlement { Settlement }

// Reads a line such as "Ann, Ben+, Cat?", where Ben died earlier and Cat is unknown. With "..." in
// the line, there may be others.
pub fn read_names(names: Str) -> (List<Entry>, Bool) {
  (names.replace(",", "").replace("...", "").words().list().map(entry_for), names.contains("..."))
}

// Lists a group from a line that `read_names` can read.
pub fn list(edit family: Family, group: Group, names: Str) {
  (entries, is_open) = read_names(names)
  family.set_open(group, is_open)
  family.list(group, entries)
}

pub fn list_children(edit family: Family, head: Str, names: Str) {
  list(edit family, :children_of(id_of(family, head)), names)
}

fn entry_for(word: Str) -> Entry {
  if word.strip_suffix("+") is some(name) { return Entry { name, fate: :died_earlier } }
  if word.strip_suffix("?") is some(name) { return Entry { name, fate: :unknown } }

  Entry { name: word }
}

pub fn id_of(family: Family, name: Str) -> Id {
  family.people.find_where(person => person.name == name) else panic("nobody is called {name}")
}

pub fn estate_of(dollars: Int, code: Code, spouse: Str = "", children: Str = "") -> Estate {
  var estate = Estate { deceased: "Pat", value: dollars * 100, code }
  list(edit estate.family, :spouse, spouse)
  list(edit estate.family, :children, children)
  estate
}

pub fn give(edit estate: Estate, name: Str, cents: Cents) {
  estate.family.set_gift(id_of(estate.family, name), cents)
}

pub fn report_on(estate: Estate) -> Report {
  :settled(found) = report.standing(estate) else panic("the interview is over")
  found
}

pub fn in_cents(amount: Grains, found: Settlement) -> Exact {
  part = fraction.of(amount, found.per_cent)
  (some(top), some(bottom)) = (part.top.to_i128(), part.bottom.to_i128()) else panic("it fits")
  model.exact(top, bottom)
}

// Answers the question about gifts, with none but those already given.
pub fn with_no_other_gifts(take estate: Estate) -> Estate {
  for id in interview.gift_candidates(estate) {
    estate.family.set_gift(id, estate.family.people[id].gift else 0)
  }

  estate
}

// Answers what's left of the interview with nobody, and with no gifts but those already given.
pub fn completed(take estate: Estate) -> Estate {
  while interview.next_question(estate) is some(question) {
    match question {
      :who(group) => _ = estate.family.list(group, [])
      :gifts => estate = with_no_other_gifts(estate)
    }
  }

  estate
}

// Such as "U1? U2? U3?", for `list`.
pub fn missing(count: Size) -> Text { List.filled_by(count, at => "U{at + 1}?").join(" ") }

// Ben died earlier, and his children are G0, G1 and so on.
pub fn with_grandchildren(count: Size) -> Estate {
  var estate = estate_of(900_000, :corrow, spouse: "Sam", children: "Ann, Ben+")
  list_children(edit estate.family, "Ben", List.filled_by(count, at => "G{at}").join(" "))
  estate
}

// The children are C0, C1 and so on.
pub fn with_many_children(count: Size) -> Estate {
  estate_of(
    900_000,
    :corrow,
    spouse: "Sam",
    children: List.filled_by(count, at => "C{at}").join(" "),
  )
}
