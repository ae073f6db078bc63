// What's said of the money that's held back, on its card, in its row and in its own section.
import ../rules/family { Id }
import ../rules/releases { Release }
import ../rules/report { Report, most_unknown }
import ./kinship
import ./reasons

pub fn until(report: Report) -> Text {
  if report.has_open_list() { "Until all are traced" } else { "Until survival is known" }
}

pub fn why(report: Report) -> Text {
  odd = reasons.odd_money(report.estate)
  if report.settlement.held.exact.is_zero() {
    return "These are the {odd}, left by rounding every share down."
  }

  if not report.rounds_all_down() {
    return "Who gets this depends on a survival that isn't known."
  }

  unknowns = if report.has_open_list() {
    "relatives who haven't been traced"
  } else {
    "survivals that aren't known"
  }

  "Who gets this depends on {unknowns}. It includes any {odd}."
}

pub fn heading(report: Report) -> Text {
  if not report.has_held() { return "Nothing is held back" }

  "{report.estate.unit.amount_text(report.settlement.held.cents)} is held back"
}

pub fn awaited_note(report: Report, awaited: [Id]) -> Text? {
  if not report.has_held() { return none }

  paid = if report.rounds_all_down() { "no more than the least" } else { "the least" }
  "It waits for news of {kinship.names(report, awaited)}. Each heir is paid {paid} that they could get, so nobody will have to pay anything back."
}

pub fn open_lists_note(report: Report) -> Text? {
  if not report.has_open_list() { return none }

  "There may be any number of others among {kinship.names(report, report.open_lists())}. While a list is open, every amount is rounded down."
}

pub fn past_ten_note(report: Report) -> Text? {
  if not report.is_past_ten() { return none }

  "{unknowns_text(report)}, which makes too many outcomes to list. Until it's {most_unknown} or fewer, this can't say where the money would go, and every amount is rounded down."
}

fn unknowns_text(report: Report) -> Text {
  (count, lists) = (report.unknown.size, report.open_lists().size)
  if lists == 0 { return "The survival of {count} relatives is unknown" }

  "There are {count} unknowns, counting {lists.with_noun("open list", "open lists")}"
}

pub fn condition(report: Report, release: Release) -> Text {
  if release.supposed.is_empty() { return "Whatever the news" }

  "If {reasons.supposing(report, release.supposed)}"
}

pub fn left_out_note(printed: Int, total: Int) -> Text {
  "These are the first {printed} of {total.with_commas()} ways that it could be released."
}
