// What each card of the family tree says.
import ../rules/estate { Estate }
import ../rules/family { Id }
import ../rules/money
import ../words/kinship
import ./layout { Subject }

pub type Tone = plain | gone | held | heir | deceased | asking

// `figure` is the large line, `caption` is under it, and `tag` hangs off the card's lower edge.
pub data Mark {
  tone: Tone,
  name: Text,
  relation: Text,
  figure: Text = "",
  caption: Text = "",
  tag: Text = "",
}

pub fn for_subject(estate: Estate, subject: Subject) -> Mark {
  match subject {
    :deceased => Mark {
      tone: :deceased,
      name: estate.deceased,
      relation: "Died without a will",
      figure: money.text(estate.value),
      caption: "to divide",
    }
    :person(id) => for_person(estate, id)
    :asking(_) => Mark { tone: :asking, name: "", relation: "", figure: "?" }
    :state => Mark { tone: :heir, name: "The state", relation: "No heir is living" }
  }
}

fn for_person(estate: Estate, id: Id) -> Mark {
  person = estate.family.people[id]
  mark = Mark { tone: :plain, name: person.name, relation: kinship.relation(estate.family, id) }
  match person.fate {
    :living => Mark { ..mark, caption: "Living" }
    :died_earlier => Mark { ..mark, tone: :gone, caption: "Died earlier" }
    :unknown => Mark { ..mark, tone: :held, caption: "Survival unknown" }
  }
}

pub fn Mark.spoken(self) -> Text {
  [@name, @relation, @figure, @caption, @tag].filter(part => not part.is_empty()).join(", ")
}
