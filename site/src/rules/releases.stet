// Where the money that's held back goes, in each way that the unknown survivals could turn out.
import ./family { Id }
import ./outcomes { Outcome, could_be, is_in_order }
import ./report { Report, Seat, has_each_seat_once }
import ./rounding
import ./settlement { Share }
import ./suppositions { Supposition }

part proofs/releases

pub data Payment { seat: Seat, cents: Int }

pub data Release { supposed: List<Supposition>, payments: List<Payment> }

pub spec fn holds(supposed: [Supposition], is_alive: [Bool]) -> Bool {
  every supposition in supposed { is_alive.get(supposition.id) == some(supposition.is_alive) }
}

// Whether these payments come to what's held, and bring each seat up to its amount in the outcome.
pub spec fn pays_out(payments: [Payment], report: Report, outcome: Outcome) -> Bool {
  opaque

  payments.sum(payment => payment.cents) == report.settlement.held.cents
    and (every payment in payments { payment.cents > 0 })
    and every seat, share in report.settlement.shares {
      outcome.cents.get(seat) == some(
        share.cents + payments.sum(payment => if payment.seat == seat { payment.cents } else { 0 })
      )
    }
}

// Each leaves out the survivals that make no difference to it.
pub fn releases(report: Report) -> List<Release> {
  spec all = report.settlement.outcomes
  require not report.is_cautious()

  // Whoever proves to be alive, exactly one release comes true.
  claim every is_alive: List<Bool> {
    if could_be(is_alive, report.estate.family.people) {
      result.count(release => holds(release.supposed, is_alive)) == 1
    }
  }

  // It pays out just what's held, and leaves everyone with what the code then calls for.
  claim every is_alive: List<Bool> {
    if could_be(is_alive, report.estate.family.people) {
      every release in result {
        if holds(release.supposed, is_alive) { settles_up(release, report, is_alive) }
      }
    }
  }

  // And any of them could come true.
  claim every release in result {
    any outcome in all { holds(release.supposed, outcome.is_alive) }
  }

  seats = report.seats()
  found = found_in(report, seats, report.settlement.outcomes, report.unknown, [])
  prove every is_alive: List<Bool> {
    if could_be(is_alive, report.estate.family.people) {
      every release in found {
        if holds(release.supposed, is_alive) { settles_up(release, report, is_alive) }
      }
    }
  } by {
    settle_up_for(report, found, is_alive)
  }

  found
}

pub spec fn settles_up(release: Release, found: Report, is_alive: [Bool]) -> Bool {
  any outcome in found.settlement.outcomes {
    report.stands_for(outcome, is_alive, found.estate, found.settlement.per_cent)
      and pays_out(release.payments, found, outcome)
  }
}

// The first half of the outcomes has the first unknown person alive, and the second is the same
// but for that.
fn found_in(
  report: Report,
  seats: [Seat],
  all: [Outcome],
  unknown: [Id],
  supposed: [Supposition],
) -> List<Release> {
  spec size = report.estate.family.people.size
  proved require has_each_seat_once(seats, report.estate) and is_in_order(all, unknown)
  proved require every id in unknown { id < size }
  proved require every outcome in all {
    report.settlement.outcomes.has(outcome) and holds(supposed, outcome.is_alive)
  }

  claim every is_alive: List<Bool> {
    if is_alive.size == size {
      result.count(release => holds(release.supposed, is_alive))
        == if holds(supposed, is_alive) { 1 } else { 0 }
    }
  }

  claim every release in result { is_right(release, report, all, unknown, supposed) }

  proof splits_in_halves(all, unknown)
  id = unknown.first()
    else return [Release { supposed: copy supposed, payments: payments(report, seats, all[0]) }]

  (if_alive, if_dead) = (all[..all.size / 2], all[all.size / 2..])
  if divide_alike(if_alive, if_dead) {
    found = found_in(report, seats, if_alive, unknown[1..], supposed)
    prove every release in found { is_right(release, report, all, unknown, supposed) } by {
      is_right_either_way(release, report, all, unknown, supposed)
    }

    return found
  }

  (lives, died) = (Supposition { id, is_alive: true }, Supposition { id, is_alive: false })
  these = found_in(report, seats, if_alive, unknown[1..], supposed + [lives])
  those = found_in(report, seats, if_dead, unknown[1..], supposed + [died])

  // A release from one half can't come true in the other.
  prove every release in these { is_right(release, report, all, unknown, supposed) }
  prove every release in those { is_right(release, report, all, unknown, supposed) }

  these + those
}

fn divide_alike(these: [Outcome], those: [Outcome]) -> Bool {
  proved require these.size == those.size
  claim result
    == every at, outcome in these { outcome.division.amounts == those[at].division.amounts }

  for at, outcome in these {
    if outcome.division.amounts != those[at].division.amounts { return false }
  }

  true
}

fn payments(report: Report, seats: [Seat], outcome: Outcome) -> List<Payment> {
  proved require has_each_seat_once(seats, report.estate)
    and report.settlement.outcomes.has(outcome)
  claim pays_out(result, report, outcome)

  owed = seats.map(seat => Payment { seat, cents: outcome.cents[seat] - report.share(seat).cents })
  proof pays_what_is_owed(report, seats, outcome, owed)
  owed.filter(payment => payment.cents > 0)
}

// The people whose survival makes a difference. Past ten that's all of them, since news of any
// brings the releases nearer.
pub fn awaited(report: Report, all: [Release]) -> List<Id> {
  if report.is_cautious() { return report.unknown }

  report.unknown.filter(id => all.any(release => release.supposed.any(it => it.id == id)))
}
