// Finds which unknown survivals a share, or the reason for it, depends on.
import ./family { Id }
import ./grains
import ./outcomes { Outcome }
import ./report { Report, Seat }

pub data Supposition { id: Id, is_alive: Bool }

// The first of the outcomes in which this seat gets the least.
pub fn worst_for(report: Report, seat: Seat) -> Outcome {
  least = report.share(seat).exact
  report.settlement.outcomes.first_where(outcome => outcome.division.amounts[seat] == least)
    else panic("a share comes from some outcome")
}

pub fn best_for(report: Report, seat: Seat) -> Outcome {
  all = report.settlement.outcomes
  var best: Size = 0
  for at, outcome in all {
    if grains.is_less(all[best].division.amounts[seat], outcome.division.amounts[seat]) {
      best = at
    }
  }

  all[best]
}

// As few of an outcome's survivals as it takes to be sure of something that holds in it.
pub fn behind(report: Report, outcome: Outcome, holds: fn(Outcome) -> Bool) -> List<Supposition> {
  require not report.is_past_ten()

  var needed = report.unknown.map(id => Supposition { id, is_alive: outcome.is_alive[id] })
  for id in report.unknown {
    fewer = needed.filter(supposition => supposition.id != id)

    // The outcomes that agree about this person have been tried already.
    is_enough = report.settlement.outcomes.all(other => {
      other.is_alive[id] == outcome.is_alive[id] or not agrees(other, fewer) or holds(other)
    })

    if is_enough { needed = fewer }
  }

  needed
}

fn agrees(outcome: Outcome, suppositions: [Supposition]) -> Bool {
  suppositions.all(supposition => outcome.is_alive[supposition.id] == supposition.is_alive)
}
