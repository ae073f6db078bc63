// Tells the steps of one division, as they bear on one person.
import ../rules/codes { everything }
import ../rules/division { Portion, Split, SpousePart, Step }
import ../rules/family { Id }
import ../rules/grains { Grains }
import ../rules/money
import ../rules/outcomes { Outcome }
import ../rules/report { Report, Seat }
import ./code_words { ratio_text }
import ./kinship

// The steps that take money from the whole estate down to this seat, or to where it stops.
pub fn steps_to(report: Report, outcome: Outcome, seat: Seat) -> List<Step> {
  line = line_of(report, seat)
  outcome.division.steps.filter(step => match step {
    :first_portion(spouse, _) => spouse == seat
    :spouse_part(part) => part.spouse == seat
    :halves(_) => is_beside_deceased(report, line)
    :split(split) => split.portions.any(portion => line.has(portion.id))
    :to_state(_) => line.is_empty()
  })
}

// A sentence or two for each of the steps to this seat.
pub fn trail(report: Report, steps: [Step], seat: Seat) -> List<Text> {
  line = line_of(report, seat)
  is_halved = steps.any(step => step is :halves(_))
  steps.map(step => match step {
    :first_portion(spouse, amount) => first_portion(report, spouse, amount)
    :spouse_part(part) => spouse_part(report, part)
    :halves(pot) => "No descendant survives, so parents and siblings each have half of {amount_text(report, pot)}."
    :split(split) => {
      portion = split.portions.first_where(it => line.has(it.id)) else panic("it leads to the seat")
      "{origin(report, split, is_halved)} {sharing(report, split, portion, seat)}"
    }
    :to_state(_) => "No relative who could inherit survives, so the estate passes to the state."
  })
}

// How a cautious figure comes down to this heir, a generation at a time.
pub fn through_pools(report: Report, id: Id) -> List<Text> {
  line = line_of(report, id)
  kin = if is_beside_deceased(report, line) { "siblings" } else { "descendants" }
  List.filled_by(line.size, generation => {
    pool = report.settlement.pools[generation]
    (name, amount) = (report.name(line[generation]), amount_text(report, pool.amount))
    source = if generation == 0 {
      "The {kin} are sure of {amount}."
    } else {
      "Counting only the parts that are sure to be pooled, the next generation has {amount}."
    }

    if pool.sharers == 1 { return "{source} It's all {name}'s part." }

    "{source} Split among all {pool.sharers} who might share it, {name}'s part is {amount_text(report, pool.part)}."
  })
}

fn line_of(report: Report, seat: Seat) -> List<Id> {
  if seat == report.state_seat() { [] } else { report.estate.family.line_to(seat) }
}

fn is_beside_deceased(report: Report, line: [Id]) -> Bool {
  line.first() is some(top) and report.estate.family.people[top].group is :parents | :siblings
}

// Amounts aren't rounded along the way, so one with a fraction of a cent gets a third decimal.
fn amount_text(report: Report, exact: Grains) -> Text {
  division =
    exact.mul_int(10).div_rem_floor(report.settlement.per_cent) else panic("a cent has some grains")
  tenths = division.quotient.to_int() else panic("it's no more than the estate and its gifts")
  is_exact = division.remainder.is_zero()
  if is_exact and tenths % 10 == 0 { return money.short_text(tenths / 10) }

  "{if is_exact { "" } else { "about " }}{money.text(tenths / 10)}{tenths % 10}"
}

fn is_whole_estate(report: Report, exact: Grains) -> Bool { report.fraction(exact).is_whole() }

fn first_portion(report: Report, spouse: Id, amount: Grains) -> Text {
  limit = money.short_text(report.estate.code.rules().first_portion)
  ending = if is_whole_estate(report, amount) { ", which covers the whole estate" } else { "" }
  "As spouse, {report.name(spouse)} has the first {limit}{ending}."
}

fn spouse_part(report: Report, part: SpousePart) -> Text {
  survivors = match part.beside {
    _ if part.ratio == everything => "Nobody survives who would share with a spouse"
    some(:children) => "There are descendants"
    some(:parents) => "A parent survives, but no descendant"
    else => "A sibling's branch survives, but no descendant or parent"
  }

  name = report.name(part.spouse)
  pot = if is_whole_estate(report, part.pot) {
    "the estate"
  } else {
    "the remaining {amount_text(report, part.pot)}"
  }

  if part.ratio == everything { return "{survivors}, so {name} takes all of {pot}." }

  is_as_child =
    part.beside == :children and part.ratio != report.estate.code.rules().beside_descendants
  share = if is_as_child {
    "a child's share, {ratio_text(part.ratio)},"
  } else {
    ratio_text(part.ratio)
  }

  "{survivors}, so {name} takes {share} of {pot}, which is {amount_text(report, part.amount)}."
}

fn origin(report: Report, split: Split, is_halved: Bool) -> Text {
  is_whole = is_whole_estate(report, split.pot)
  pot = if is_whole { "the whole estate" } else { amount_text(report, split.pot) }
  match split.source {
    some(:children_of(head)) =>
      "{report.name(head)} died earlier, so that passes down a generation."
    none => "The parts of those who died earlier are pooled, so the next generation has {pot}."
    some(:parents) if is_halved => "The parents' half is {pot}."
    some(:siblings) if is_halved => "The siblings' half is {pot}."
    some(:parents) => "No descendant survives, so {pot} goes to the parents."
    some(:siblings) => "No descendant or parent survives, so {pot} goes to the siblings."
    some(_) if is_whole => "The whole estate goes to the descendants."
    some(_) => "After the spouse's share, {pot} goes to the descendants."
  }
}

fn sharing(report: Report, split: Split, portion: Portion, seat: Seat) -> Text {
  name = report.name(portion.id)
  if split.portions.size == 1 {
    return if portion.id == seat { "It's all {name}'s." } else { "Only {name}'s branch survives." }
  }

  level = amount_text(report, split.level)
  if split.portions.all(other => other.gift.is_zero()) {
    return "Split {split.portions.size} ways, {name}'s part is {level}."
  }

  gift = amount_text(report, portion.gift)
  if grains.is_less(split.level, portion.gift) {
    return "{name} has already had {gift}, and the others only come to {level} each, so there's no more for {name}'s branch, and nothing to pay back."
  }

  own = if portion.gift.is_zero() {
    ""
  } else {
    " Less the {gift} already given, that leaves {amount_text(report, portion.part)}."
  }

  "{levelling(report, split)}, {name}'s part is {level}.{own}"
}

fn levelling(report: Report, split: Split) -> Text {
  sharers = split.portions.filter(portion => not grains.is_less(split.level, portion.gift))
  aside = split.portions.filter(portion => grains.is_less(split.level, portion.gift))
  given = grains.add_up(sharers.map(portion => portion.gift))

  var clauses = List<Text>()
  if not aside.is_empty() {
    names = kinship.names(report, aside.map(portion => portion.id))
    clauses.push("{names} left out for having had more already")
  }

  if not given.is_zero() {
    clauses.push("earlier gifts of {amount_text(report, given)} added in")
  }

  if sharers.size > 1 { clauses.push("the total split {sharers.size} ways") }

  "With {kinship.joined(clauses)}"
}
