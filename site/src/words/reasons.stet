// Why each person gets what they get.
import ../rules/estate { Estate }
import ../rules/family { Id }
import ../rules/money
import ../rules/naming
import ../rules/outcomes { Outcome }
import ../rules/pools
import ../rules/prospects
import ../rules/report { Report, Seat }
import ../rules/stakes
import ../rules/suppositions { Supposition }
import ./kinship
import ./step_words { steps_to, trail }

pub fn for_seat(report: Report, seat: Seat) -> List<Text> {
  match prospects.of(report, seat) {
    :heir => for_heir(report, seat)
    :nothing_yet => for_waiting(report, seat)
    :takes_nothing if report.estate.family.people[seat].fate == :died_earlier =>
      for_dead(report, seat)
    :takes_nothing => for_gift(report, seat)
    :open_list => for_list(report, seat)
  }
}

// What waits on an open list.
fn for_list(report: Report, list: Id) -> List<Text> {
  opening =
    "{report.name(list)} haven't all been traced. There may be any number of others, or none."
  if not prospects.share_could_rise(report, list) {
    return [
      opening,
      "After earlier gifts nothing would reach them, so only {odd_money(report.estate)} wait on them.",
    ]
  }

  stake = stakes.on_list(report, list)
  part = if report.is_past_ten() { "Part" } else { "Up to {money.short_text(stake.cents)}" }
  var sentences: List<Text> = [opening, "{part} of what's held waits on them."]
  if not stake.seats.is_empty() {
    names = stake.seats.map(seat => if seat == report.state_seat() {
      "the state"
    } else {
      report.name(seat)
    })

    sentences.push("What goes to {kinship.joined(names)} depends on whether any are found.")
  }

  sentences
}

// Someone who has nothing yet, but could inherit.
fn for_waiting(report: Report, seat: Seat) -> List<Text> {
  (name, lists) = (report.name(seat), prospects.lists_over(report, seat))
  since = if lists.is_empty() {
    ""
  } else {
    ", since {name}'s part could be split among any number of others until {kinship.names(report, lists)} have all been traced"
  }

  if report.is_past_ten() {
    return [
      "Nothing can be paid yet{since}, but {name} could still inherit, depending on the news.",
    ]
  }

  (sentences, supposed) = account(report, suppositions.best_for(report, seat), seat)
  largest = if prospects.has_no_best(report, seat) { "" } else { ", which gives the largest share" }
  ["Nothing can be paid yet{since}. Suppose that {supposing(report, supposed)}{largest}."]
    + sentences
}

// How the seat comes by its amount in one outcome, and the survivals that this takes for granted.
// An amount can be the same in another outcome for a different reason, so the sentences count too.
fn account(report: Report, outcome: Outcome, seat: Seat) -> (List<Text>, List<Supposition>) {
  steps = steps_to(report, outcome, seat)
  sentences = trail(report, steps, seat)
  supposed = suppositions.behind(report, outcome, other => {
    if other.division.amounts[seat] != outcome.division.amounts[seat] { return false }

    // Comparing the steps first saves writing out a thousand outcomes for each heir.
    other_steps = steps_to(report, other, seat)
    other_steps == steps or trail(report, other_steps, seat) == sentences
  })

  (sentences, supposed)
}

fn for_heir(report: Report, seat: Seat) -> List<Text> {
  name = report.name(seat)
  if report.is_past_ten() and pools.is_pooled(report.estate, seat) {
    return step_words.through_pools(report, seat) + rounding_note(report, seat) + [
      "This is a cautious figure, since too many survivals are unknown to try every outcome. Whatever the news, {name} gets no less.",
    ]
  }

  var (sentences, condition) = at_worst(report, seat)
  sentences += rounding_note(report, seat)
  if prospects.share_could_rise(report, seat) {
    return sentences + ["That supposes {condition}, and is the least that {name} can get."]
  }

  if not condition.is_empty() {
    sentences.push("That supposes {condition}, but {name}'s share is the same whatever the news.")
  }

  if prospects.amount_could_rise(report, seat) {
    (unit, value) = (report.estate.unit, report.estate.value)
    or_less = if unit.odd_cents(value) > 0 { ", or part of one," } else { "" }
    sentences.push("An odd {unit.name}{or_less} may follow when the rest is released.")
  }

  sentences
}

// How an heir comes by the least that they can get, and what that supposes.
fn at_worst(report: Report, seat: Seat) -> (List<Text>, Text) {
  // It can take more than one other child to bring a child's share down to the spouse's least.
  family = report.estate.family
  counts_children = report.estate.code.rules().spouse_counts_as_child
    and family.people.get(seat)?.group == :spouse
    and family.open_list(:children) is not none
  others = if counts_children { "enough others" } else { "others" }
  if report.is_past_ten() {
    steps = steps_to(report, report.settlement.outcomes[0], seat)
    lists = if report.has_open_list() { ", and {others} are found in every open list" } else { "" }

    return (trail(report, steps, seat), "everyone whose survival is unknown is living{lists}")
  }

  (sentences, supposed) = account(report, suppositions.worst_for(report, seat), seat)
  (sentences, supposing(report, supposed, others: others))
}

fn rounding_note(report: Report, seat: Seat) -> List<Text> {
  (share, unit) = (report.share(seat), report.estate.unit)
  odd_cents = unit.odd_cents(share.cents)
  if odd_cents > 0 {
    return [
      "It's rounded down to the dollar, and then has the estate's odd {money.text(odd_cents)}, so that no cent is lost.",
    ]
  }

  match report.settlement.per_cent.mul_int(share.cents).compare(share.exact) {
    1 => ["It's rounded up to the {unit.name}."]
    -1 => ["It's rounded down to the {unit.name}."]
    else => []
  }
}

// What's left over by rounding every share down.
pub fn odd_money(estate: Estate) -> Text {
  if estate.unit.odd_cents(estate.value) > 0 {
    "odd dollars and cents"
  } else {
    "odd {estate.unit.name}s"
  }
}

// Someone in play who may be alive only takes nothing because of a gift. Not every outcome brings
// money as far as that gift, so this tells of the one that goes furthest.
fn for_gift(report: Report, id: Id) -> List<Text> {
  if report.is_past_ten() { return for_gift_briefly(report, id) }

  // Where others are found, the steps can stop at their list, before they come to the gift.
  lists = report.open_lists()
  furthest = report.settlement.outcomes.max_by(outcome => {
    (not lists.any(list => outcome.is_alive[list]), steps_to(report, outcome, id).size)
  }) else panic("there's always an outcome")

  (sentences, supposed) = account(report, furthest, id)
  if supposed.is_empty() { return sentences }

  sentences + [
    "That supposes {supposing(report, supposed)}, but {report.name(id)} takes nothing whatever the news.",
  ]
}

// The steps of an outcome would have figures for what others could get later.
fn for_gift_briefly(report: Report, id: Id) -> List<Text> {
  family = report.estate.family
  gifts = family.line_to(id).filter_map(head => {
    gift = family.people[head].gift else 0
    if gift > 0 { "{money.short_text(gift)} to {report.name(head)}" } else { none }
  })

  [
    "After what was given earlier ({kinship.joined(gifts)}), {report.name(id)} takes nothing whatever the news, and has nothing to pay back.",
  ]
}

fn for_dead(report: Report, id: Id) -> List<Text> {
  family = report.estate.family
  died = "{report.name(id)} died before {naming.deceased(report.estate)}"
  if family.people[id].group is :spouse | :parents { return ["{died}, and so doesn't inherit."] }

  sure = family.surviving_lines(:children_of(id), family.known_alive())
  unsure = family.surviving_lines(:children_of(id), family.possibly_alive())
    .filter(child => not sure.has(child) and not report.is_stand_in(child))
  list = family.open_list(:children_of(id))
  (through, perhaps) = (kinship.names(report, sure), kinship.names(report, unsure))
  sentence = match (sure.is_empty(), unsure.is_empty()) {
    (true, true) if list is not none => "{died}."
    (true, true) => "{died}, and nobody in that branch is living, so it takes nothing."
    (true, false) => "{died}. The branch may go on through {perhaps}."
    (false, true) => "{died}. The branch goes on through {through}."
    (false, false) =>
      "{died}. The branch goes on through {through}. It may also go on through {perhaps}."
  }

  open = list else return [sentence]
  ["{sentence} Others may yet be found among {report.name(open)}."]
}

// Such as "Ann and Ben are living, and Cat died earlier".
pub fn supposing(report: Report, supposed: [Supposition], others: Str = "others") -> Text {
  people = supposed.filter(it => not report.is_stand_in(it.id))
  alive = people.filter(it => it.is_alive).map(it => it.id)
  dead = people.filter(it => not it.is_alive).map(it => it.id)
  lists = supposed.filter(it => report.is_stand_in(it.id))
  found = lists.filter(it => it.is_alive).map(it => "among {report.name(it.id)}")
  closed = lists.filter(it => not it.is_alive).map(it => it.id)

  var clauses = List<Text>()
  if not alive.is_empty() {
    clauses.push(
      "{kinship.names(report, alive)} {if alive.size == 1 { "is" } else { "are" }} living"
    )
  }

  if not dead.is_empty() { clauses.push("{kinship.names(report, dead)} died earlier") }
  if not closed.is_empty() {
    clauses.push("there are no others among {kinship.names(report, closed)}")
  }

  if not found.is_empty() { clauses.push("{others} are found {kinship.joined(found)}") }

  clauses.join(", and ")
}
