// What waits on one open list, found by comparing outcomes that differ only in that list.
import ./family { Id }
import ./prospects
import ./releases { payable_cents }
import ./report { Report, Seat }

// `cents` is the most that stays held if others are found, and is paid if there are none. `seats`
// has those whose shares depend on which it is. Past ten unknowns, both may fall short.
pub data Stake { cents: Int, seats: List<Seat> }

pub fn on_list(report: Report, list: Id) -> Stake {
  all = report.settlement.outcomes
  var places = Map<List<Bool>, Size>()
  for at, outcome in all { places[outcome.is_alive] = at }

  var cents = 0, differs = Set<Seat>()
  for found in all {
    if not found.is_alive[list] { continue }

    var is_alive = copy found.is_alive
    is_alive[list] = false
    closed = all[places.get(is_alive) else continue]
    cents = max(cents, payable_cents(report, closed).sum() - payable_cents(report, found).sum())
    for seat, amount in found.division.amounts {
      if amount != closed.division.amounts[seat] { differs.add(seat) }
    }
  }

  // Not every outcome is there past ten, so this adds anyone whose part the list could split.
  seats = report.seats().filter(seat => {
    not report.is_stand_in(seat)
      and (differs.has(seat)
        or (prospects.share_could_rise(report, seat)
          and prospects.lists_over(report, seat).has(list)))
  })

  Stake { cents, seats }
}
