// Where the money that's held back goes, in each way that the unknown survivals could turn out.
import ./family { Id }
import ./outcomes { Outcome }
import ./report { Report, Seat }
import ./suppositions { Supposition }

pub data Payment { seat: Seat, cents: Int }

pub data Release { supposed: List<Supposition>, payments: List<Payment> }

// Exactly one of these will come true. Each leaves out the survivals that make no difference to it.
pub fn releases(report: Report) -> List<Release> {
  found_in(report, report.seats(), report.settlement.outcomes, report.unknown, [])
}

// The first half of the outcomes has the first unknown person alive, and the second is the same
// but for that.
fn found_in(
  report: Report,
  seats: [Seat],
  all: [Outcome],
  unknown: [Id],
  supposed: [Supposition],
) -> List<Release> {
  id = unknown.first()
    else return [Release { supposed: copy supposed, payments: payments(report, seats, all[0]) }]

  (if_alive, if_dead) = (all[..all.size / 2], all[all.size / 2..])
  if divide_alike(if_alive, if_dead) {
    return found_in(report, seats, if_alive, unknown[1..], supposed)
  }

  found_in(report, seats, if_alive, unknown[1..], supposed + [Supposition { id, is_alive: true }])
    + found_in(
      report,
      seats,
      if_dead,
      unknown[1..],
      supposed + [Supposition { id, is_alive: false }],
    )
}

fn divide_alike(these: [Outcome], those: [Outcome]) -> Bool {
  for at, outcome in these {
    if outcome.division.amounts != those[at].division.amounts { return false }
  }

  true
}

fn payments(report: Report, seats: [Seat], outcome: Outcome) -> List<Payment> {
  seats
    .map(seat => Payment { seat, cents: outcome.cents[seat] - report.share(seat).cents })
    .filter(payment => payment.cents > 0)
}

// The people whose survival makes a difference.
pub fn awaited(report: Report, all: [Release]) -> List<Id> {
  report.unknown.filter(id => all.any(release => release.supposed.any(it => it.id == id)))
}
