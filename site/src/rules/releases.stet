// Where the money that's held back goes, in each way that the unknown survivals could turn out.
import ./consequences
import ./family { Id }
import ./grains { Grains }
import ./interview
import ./outcomes { Outcome, could_be, is_in_order }
import ./report { Report, Seat, has_each_seat_once }
import ./rounding
import ./settlement { Share }
import ./suppositions { Supposition }

part proofs/releases

pub data Payment { seat: Seat, cents: Int }

// `still_held` is more than 0 just where relatives would inherit who haven't been named.
pub data Release { supposed: List<Supposition>, payments: List<Payment>, still_held: Int }

pub spec fn holds(supposed: [Supposition], is_alive: [Bool]) -> Bool {
  every supposition in supposed { is_alive.get(supposition.id) == some(supposition.is_alive) }
}

pub spec fn pays_the_unnamed(outcome: Outcome, report: Report) -> Bool {
  any id, person in report.estate.family.people {
    person.is_stand_in and outcome.division.amounts.get(id)?.value() != 0
  }
}

// What a seat can be brought up to in an outcome. If the unnamed would inherit, that's what it's
// sure of, rounded down.
pub spec fn payable(report: Report, outcome: Outcome, seat: Int) -> Int {
  if not pays_the_unnamed(outcome, report) {
    outcome.cents.get(seat) else 0
  } else if report.estate.family.people.get(seat)?.is_stand_in == true {
    0
  } else {
    exact = outcome.division.amounts.get(seat)?.value() else 0
    unit = report.estate.unit.cents
    exact / (report.settlement.per_cent.value() * unit) * unit
  }
}

// Whether the release accounts for all that's held, brings each seat up to its amount in the
// outcome, and keeps something back just if the unnamed would inherit.
pub spec fn pays_out(release: Release, report: Report, outcome: Outcome) -> Bool {
  opaque

  payments = release.payments
  payments.sum(payment => payment.cents) + release.still_held == report.settlement.held.cents
    and (if pays_the_unnamed(outcome, report) {
      release.still_held > 0
    } else {
      release.still_held == 0
    })
    and (every payment in payments { payment.cents > 0 })
    and every seat, share in report.settlement.shares {
      payable(report, outcome, seat)
        == share.cents
          + payments.sum(payment => if payment.seat == seat { payment.cents } else { 0 })
    }
}

// Each leaves out the survivals that make no difference to it.
pub fn releases(report: Report) -> List<Release> {
  spec all = report.settlement.outcomes
  require not report.is_past_ten()

  // Whoever proves to be alive, exactly one release comes true.
  claim every is_alive: List<Bool> {
    if could_be(is_alive, report.estate.family.people) {
      result.count(release => holds(release.supposed, is_alive)) == 1
    }
  }

  // It accounts for just what's held, and leaves everyone with what they're then sure of.
  claim every is_alive: List<Bool> {
    if could_be(is_alive, report.estate.family.people) {
      every release in result {
        if holds(release.supposed, is_alive) { settles_up(release, report, is_alive) }
      }
    }
  }

  // And any of them could come true.
  claim every release in result {
    any outcome in all { holds(release.supposed, outcome.is_alive) }
  }

  seats = report.seats()
  found = found_in(report, seats, report.settlement.outcomes, report.unknown, [])
  prove every is_alive: List<Bool> {
    if could_be(is_alive, report.estate.family.people) {
      every release in found {
        if holds(release.supposed, is_alive) { settles_up(release, report, is_alive) }
      }
    }
  } by {
    settle_up_for(report, found, is_alive)
  }

  found
}

pub spec fn settles_up(release: Release, found: Report, is_alive: [Bool]) -> Bool {
  any outcome in found.settlement.outcomes {
    report.stands_for(outcome, is_alive, found.estate, found.settlement.per_cent)
      and pays_out(release, found, outcome)
  }
}

// The first half of the outcomes has the first unknown person alive, and the second is the same
// but for that.
fn found_in(
  report: Report,
  seats: [Seat],
  all: [Outcome],
  unknown: [Id],
  supposed: [Supposition],
) -> List<Release> {
  spec size = report.estate.family.people.size
  proved require has_each_seat_once(seats, report.estate) and is_in_order(all, unknown)
  proved require every id in unknown { id < size }
  proved require every outcome in all {
    report.settlement.outcomes.has(outcome) and holds(supposed, outcome.is_alive)
  }

  claim every is_alive: List<Bool> {
    if is_alive.size == size {
      result.count(release => holds(release.supposed, is_alive))
        == if holds(supposed, is_alive) { 1 } else { 0 }
    }
  }

  claim every release in result { is_right(release, report, all, unknown, supposed) }

  proof splits_in_halves(all, unknown)
  id = unknown.first() else return [release_for(report, seats, all[0], supposed)]

  (if_alive, if_dead) = (all[..all.size / 2], all[all.size / 2..])
  if divide_alike(if_alive, if_dead) {
    found = found_in(report, seats, if_alive, unknown[1..], supposed)
    prove every release in found { is_right(release, report, all, unknown, supposed) } by {
      is_right_either_way(release, report, all, unknown, supposed)
    }

    return found
  }

  (lives, died) = (Supposition { id, is_alive: true }, Supposition { id, is_alive: false })
  these = found_in(report, seats, if_alive, unknown[1..], supposed + [lives])
  those = found_in(report, seats, if_dead, unknown[1..], supposed + [died])

  // A release from one half can't come true in the other.
  prove every release in these { is_right(release, report, all, unknown, supposed) }
  prove every release in those { is_right(release, report, all, unknown, supposed) }

  // For a list, that there are no others comes first.
  if report.is_stand_in(id) { those + these } else { these + those }
}

fn divide_alike(these: [Outcome], those: [Outcome]) -> Bool {
  proved require these.size == those.size
  claim result
    == every at, outcome in these { outcome.division.amounts == those[at].division.amounts }

  for at, outcome in these {
    if outcome.division.amounts != those[at].division.amounts { return false }
  }

  true
}

fn release_for(
  report: Report,
  seats: [Seat],
  outcome: Outcome,
  supposed: [Supposition],
) -> Release {
  proved require has_each_seat_once(seats, report.estate)
    and report.settlement.outcomes.has(outcome)
  claim result.supposed == supposed and pays_out(result, report, outcome)

  cents = payable_cents(report, outcome)
  owed = seats.map(seat => Payment { seat, cents: cents[seat] - report.share(seat).cents })
  payments = owed.filter(payment => payment.cents > 0)
  still_held = report.settlement.held.cents - payments.sum(payment => payment.cents)
  release = Release { supposed: copy supposed, payments, still_held }
  proof pays_what_is_owed(report, seats, outcome, owed, release)
  release
}

// What each seat can be brought up to in this outcome.
pub fn payable_cents(report: Report, outcome: Outcome) -> List<Int> {
  proved require report.settlement.outcomes.has(outcome)
  claim result.size == report.settlement.shares.size
    and every seat, cents in result { cents == payable(report, outcome, seat) }

  proof only_open_lists_inherit(report, outcome)
  if not report.unnamed_inherit(outcome) { return outcome.cents }

  (cents, _) = rounding.round_each_down(
    outcome.division.amounts, report.settlement.per_cent, report.estate.unit,
  )
  List.filled_by(cents.size, seat => if report.is_stand_in(seat) { 0 } else { cents[seat] })
}

// The releases that the page lists. Past ten, there are too many to work out.
pub fn listed(report: Report) -> List<Release> {
  if report.is_past_ten() or not report.has_held() { [] } else { releases(report) }
}

// The people whose survival makes a difference, and every open list. Past ten that's all of them,
// since news of any brings the releases nearer.
pub fn awaited(report: Report, all: [Release]) -> List<Id> {
  if report.is_past_ten() { return report.unknown }

  report.unknown.filter(
    id => report.is_stand_in(id) or all.any(release => release.supposed.any(it => it.id == id))
  )
}
