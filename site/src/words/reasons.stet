// Why each person gets what they get.
import ../rules/family { Id }
import ../rules/outcomes { Outcome }
import ../rules/report { Report, Seat }
import ../rules/suppositions { Supposition }
import ./kinship
import ./step_words { trail }

pub fn for_seat(report: Report, seat: Seat) -> List<Text> {
  if report.is_heir(seat) { return for_heir(report, seat) }
  if not report.could_gain(seat) {
    is_dead = report.estate.family.people[seat].fate == :died_earlier
    return if is_dead { for_dead(report, seat) } else { for_gift(report, seat) }
  }

  best = suppositions.best_for(report, seat)
  [
    "Nothing can be paid yet. Suppose that {condition(report, best, seat)}, which gives the largest share.",
  ] + trail(report, best, seat)
}

fn for_heir(report: Report, seat: Seat) -> List<Text> {
  worst = suppositions.worst_for(report, seat)
  var sentences = trail(report, worst, seat)
  share = report.share(seat)
  match report.settlement.per_cent.mul_int(share.cents).compare(share.exact) {
    1 => sentences.push("It's rounded up to the cent.")
    -1 => sentences.push("It's rounded down to the cent.")
    else => {}
  }

  if report.could_gain(seat) {
    sentences.push(
      "That supposes {condition(report, worst, seat)}, and is the least that {report.name(seat)} can get."
    )
  } else if report.most_to_come(seat) > 0 {
    sentences.push("An odd cent may follow when the rest is released.")
  }

  sentences
}

// Someone in play who may be alive only takes nothing because of a gift. Not every outcome brings
// money as far as that gift, so this tells of the one that goes furthest.
fn for_gift(report: Report, id: Id) -> List<Text> {
  trails = report.settlement.outcomes.map(outcome => trail(report, outcome, id))
  trails.max_by(sentences => sentences.size) else panic("there's always an outcome")
}

fn for_dead(report: Report, id: Id) -> List<Text> {
  family = report.estate.family
  (name, deceased) = (report.name(id), report.estate.deceased)
  if family.people[id].group is :spouse | :parents {
    return ["{name} died before {deceased}, and so doesn't inherit."]
  }

  children = family.surviving_lines(:children_of(id), family.possibly_alive())
  if children.is_empty() {
    return [
      "{name} died before {deceased}, and nobody in that branch is living, so it takes nothing.",
    ]
  }

  ["{name} died before {deceased}. The branch goes on through {kinship.names(report, children)}."]
}

fn condition(report: Report, outcome: Outcome, seat: Seat) -> Text {
  supposing(report, suppositions.behind(report, outcome, seat))
}

// Such as "Ann and Ben are living, and Cat died earlier".
pub fn supposing(report: Report, supposed: [Supposition]) -> Text {
  alive = supposed.filter(it => it.is_alive).map(it => it.id)
  dead = supposed.filter(it => not it.is_alive).map(it => it.id)

  var clauses = List<Text>()
  if not alive.is_empty() {
    clauses.push(
      "{kinship.names(report, alive)} {if alive.size == 1 { "is" } else { "are" }} living"
    )
  }

  if not dead.is_empty() { clauses.push("{kinship.names(report, dead)} died earlier") }

  clauses.join(", and ")
}
