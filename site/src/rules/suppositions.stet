// Finds which unknown survivals a share depends on.
import ./family { Id }
import ./grains
import ./outcomes { Outcome }
import ./report { Report, Seat }

pub data Supposition { id: Id, is_alive: Bool }

// The first of the outcomes in which this seat gets the least.
pub fn worst_for(report: Report, seat: Seat) -> Outcome {
  least = report.share(seat).exact
  report.settlement.outcomes.first_where(outcome => outcome.division.amounts[seat] == least)
    else panic("a share comes from some outcome")
}

pub fn best_for(report: Report, seat: Seat) -> Outcome {
  all = report.settlement.outcomes
  var best: Size = 0
  for at, outcome in all {
    if grains.is_less(all[best].division.amounts[seat], outcome.division.amounts[seat]) {
      best = at
    }
  }

  all[best]
}

// As few of an outcome's survivals as it takes to fix what this seat gets in it.
pub fn behind(report: Report, outcome: Outcome, seat: Seat) -> List<Supposition> {
  amount = outcome.division.amounts[seat]
  var needed = report.unknown.map(id => Supposition { id, is_alive: outcome.is_alive[id] })
  for id in report.unknown {
    fewer = needed.filter(supposition => supposition.id != id)
    is_enough = report.settlement.outcomes.all(other => {
      not agrees(other, fewer) or other.division.amounts[seat] == amount
    })

    if is_enough { needed = fewer }
  }

  needed
}

fn agrees(outcome: Outcome, suppositions: [Supposition]) -> Bool {
  suppositions.all(supposition => outcome.is_alive[supposition.id] == supposition.is_alive)
}
