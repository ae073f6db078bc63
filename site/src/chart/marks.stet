// What each card of the family tree says. There are no figures until there's a report.
import ../rules/estate { Estate }
import ../rules/family { Group, Id }
import ../rules/grains { Grains }
import ../rules/interview
import ../rules/money
import ../rules/naming
import ../rules/prospects
import ../rules/report { Report, Seat }
import ../words/held_words
import ../words/kinship
import ./basis { Basis }
import ./fitting
import ./layout { Chart, Subject }

pub type Tone = plain | gone | held | heir | deceased | asking

// `figure` is the large line, `caption` is under it, and `tag` hangs off the card's lower edge. If
// the figure is a percentage, `exact` has its fraction.
pub data Mark {
  tone: Tone,
  name: Text,
  relation: Text,
  figure: Text = "",
  exact: Text = "",
  caption: Text = "",
  tag: Text = "",
}

// The cards besides the family's that it takes to account for the whole estate.
pub fn other_subjects(report: Report) -> List<Subject> {
  var others = List<Subject>()
  if report.is_heir(report.state_seat()) { others.push(:state) }
  if report.has_held() { others.push(:held_back) }

  others
}

pub fn chart_for(estate: Estate, report: read Report?, asking: Group?) -> Chart {
  others: List<Subject> = if report is some(settled) { other_subjects(settled) } else { [] }
  layout.arrange(estate, asking, others)
}

// The font size of the longest name, which is drawn smallest.
pub fn smallest_name(estate: Estate, chart: Chart) -> Int {
  names = naming.names(estate)
  var smallest = fitting.name_size(naming.deceased(estate))
  for card in chart.cards {
    if card.subject is :person(id) { smallest = min(smallest, fitting.name_size(names[id])) }
  }

  smallest
}

pub fn for_subject(estate: Estate, report: read Report?, basis: Basis, subject: Subject) -> Mark {
  match (subject, report) {
    (:deceased, _) => for_deceased(estate)
    (:person(id), some(settled)) =>
      with_prospect(for_person(estate, id, settled.name(id)), settled, basis, id)
    (:person(id), none) => for_person(estate, id, naming.names(estate)[id])
    (:state, some(settled)) => for_state(settled, basis)
    (:held_back, some(settled)) => for_held(settled, basis)
    else => Mark { tone: :asking, name: "", relation: "", figure: "?" }
  }
}

fn for_deceased(estate: Estate) -> Mark {
  figure = money.text(estate.value)
  Mark {
    tone: :deceased,
    name: naming.deceased(estate),
    relation: "Died without a will",
    figure,
    caption: "to divide",
  }
}

fn for_person(estate: Estate, id: Id, name: Str) -> Mark {
  person = estate.family.people[id]
  if person.is_stand_in {
    relation = if estate.family.named(person.group).is_empty() {
      "not traced"
    } else {
      "others not traced"
    }

    return Mark { tone: :held, name, relation, caption: "Any number, or none" }
  }

  mark = Mark { tone: :plain, name, relation: relation_and_gift(estate, id) }
  match person.fate {
    :living => Mark { ..mark, caption: "Living" }
    :died_earlier => Mark { ..mark, tone: :gone, caption: "Died earlier" }
    :unknown => Mark { ..mark, tone: :held, caption: "Survival unknown" }
  }
}

fn relation_and_gift(estate: Estate, id: Id) -> Text {
  relation = kinship.relation(estate.family, id)
  gift = estate.family.people[id].gift else 0
  if gift == 0 or not interview.gift_candidates(estate).has(id) { return relation }

  "{relation}, had {money.short_text(gift)}"
}

fn for_state(report: Report, basis: Basis) -> Mark {
  mark = Mark { tone: :plain, name: "The state", relation: "No relative can inherit" }
  with_share(mark, report, basis, report.state_seat())
}

fn for_held(report: Report, basis: Basis) -> Mark {
  held = report.settlement.held
  (figure, exact) = figures(report, basis, none, held.exact)
  Mark {
    tone: :held,
    name: "Held back",
    relation: held_words.until(report),
    figure,
    exact,
    caption: report.estate.unit.amount_text(held.cents),
  }
}

// A card's large figure, and the exact one if that's a percentage.
fn figures(report: Report, basis: Basis, seat: Seat?, amount: Grains) -> (Text, Text) {
  if not basis.is_long(report, seat, amount) { return (basis.figure(report, seat, amount), "") }

  (report.fraction(amount).percent_text(), Basis.whole_estate.figure(report, seat, amount))
}

// The card of someone who isn't known to be living keeps the caption that says so.
fn with_prospect(take mark: Mark, report: Report, basis: Basis, id: Id) -> Mark {
  is_living = report.estate.family.people[id].fate == :living
  match prospects.of(report, id) {
    :heir => return with_share(mark, report, basis, id)
    :nothing_yet => {
      if is_living { mark.caption = "Nothing yet" }
      mark.tag = if to_come(report, id) is some(most) {
        "could get {most}"
      } else {
        "could inherit"
      }
    }
    :takes_nothing => if is_living { mark.caption = "Takes nothing" }

    // This has no figure, since a stand-in holds the whole of a pot that the named would share.
    :open_list => if prospects.share_could_rise(report, id) { mark.tag = "could inherit" }
  }

  mark
}

fn with_share(take mark: Mark, report: Report, basis: Basis, seat: Seat) -> Mark {
  share = report.share(seat)
  mark.tone = :heir
  (mark.figure, mark.exact) = figures(report, basis, seat, share.exact)
  mark.caption = report.estate.unit.amount_text(share.cents)
  if prospects.share_could_rise(report, seat) {
    mark.tag = if to_come(report, seat) is some(most) {
      "up to {most} more"
    } else {
      "could get more"
    }
  }

  mark
}

fn to_come(report: Report, seat: Seat) -> Text? {
  prospects.most_to_come(report, seat).map(cents => money.short_text(cents))
}

pub fn Mark.spoken(self) -> Text {
  [@name, @relation, @figure, @exact, @caption, @tag].filter(part => not part.is_empty()).join(", ")
}

// What travels along the line to a card. The later cases are drawn over the earlier.
pub type Flow = dry | held | paid

pub fn flow_to(report: read Report?, subject: Subject) -> Flow {
  settled = report else return :dry
  :person(id) = subject else return :dry
  flow_through(settled, id)
}

fn flow_through(report: Report, id: Id) -> Flow {
  below = report.estate.family.members(:children_of(id)).map(child => flow_through(report, child))
  if report.is_heir(id) or below.has(:paid) { return :paid }

  if prospects.share_could_rise(report, id) or below.has(:held) { :held } else { :dry }
}
