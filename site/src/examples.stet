// Finished interviews to look at, each of which shows off a different rule.
import ./rules/estate { Estate }
import ./rules/family { Entry, Group, Id }
import ./rules/money { Cents }

pub table Example | title: Str      | story: Str {
  missing_son     | "A missing son" | "Nobody has heard from Jonas for years, so what depends on him is held back."
  advance         | "An advance"    | "Priya has had more than her share already. Rohan's smaller gift comes off his."
  cousins         | "Cousins"       | "Two sons died first. In Corrow their children pool those shares equally."
  no_children     | "No children"   | "With no descendants, a husband shares with a mother, a brother and two nieces."
}

pub fn Example.estate(self) -> Estate {
  match self {
    :missing_son => missing_son()
    :advance => advance()
    :cousins => cousins()
    :no_children => no_children()
  }
}

fn missing_son() -> Estate {
  var estate = Estate { deceased: "Margaret Hale", value: 450_000_00, code: :aldermoor }
  estate.family.list(:spouse, [living("Walter")])
  estate.family.list(:children, [living("Clara"), dead("Edmund"), missing("Jonas")])
  estate.family.list(children_of(estate, "Edmund"), [living("Ivy"), living("Theo")])
  estate.family.list(children_of(estate, "Jonas"), [living("Lena")])
  with_gifts(estate, [])
}

fn advance() -> Estate {
  var estate = Estate { deceased: "Anand Rao", value: 300_000_00, code: :brackwater }
  estate.family.list(:spouse, [living("Meera")])
  estate.family.list(:children, [living("Priya"), living("Rohan"), living("Dev"), living("Asha")])
  with_gifts(estate, [("Priya", 120_000_00), ("Rohan", 20_000_00)])
}

fn cousins() -> Estate {
  var estate = Estate { deceased: "Osei Mensah", value: 840_000_00, code: :corrow }
  estate.family.list(:spouse, [dead("Afua")])
  estate.family.list(:children, [living("Abena"), dead("Kofi"), dead("Yaw")])
  estate.family.list(children_of(estate, "Kofi"), [living("Esi")])
  estate.family.list(children_of(estate, "Yaw"), [living("Kwame"), living("Akos"), living("Nana")])
  with_gifts(estate, [])
}

fn no_children() -> Estate {
  var estate = Estate { deceased: "Inês Duarte", value: 276_000_00, code: :brackwater }
  estate.family.list(:spouse, [living("Rui")])
  estate.family.list(:children, [])
  estate.family.list(:parents, [living("Amélia"), dead("Jorge")])
  estate.family.list(:siblings, [dead("Paulo"), living("Tiago"), dead("Marta")])
  estate.family.list(children_of(estate, "Paulo"), [])
  estate.family.list(children_of(estate, "Marta"), [living("Leonor"), living("Bia")])
  estate
}

fn living(name: Str) -> Entry { Entry { name, fate: :living } }

fn dead(name: Str) -> Entry { Entry { name, fate: :died_earlier } }

fn missing(name: Str) -> Entry { Entry { name, fate: :unknown } }

fn id_of(estate: Estate, name: Str) -> Id {
  estate.family.people.find_where(person => person.name == name) else panic("{name} has been named")
}

fn children_of(estate: Estate, name: Str) -> Group { :children_of(id_of(estate, name)) }

// Everyone else had no gift.
fn with_gifts(take estate: Estate, gifts: [(Str, Cents)]) -> Estate {
  for id in 0..estate.family.people.size { estate.family.set_gift(id, 0) }
  for (name, gift) in gifts { estate.family.set_gift(id_of(estate, name), gift) }

  estate
}
