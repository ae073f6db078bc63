import ./codes { Code }
import ./estate { Estate }
import ./families { Relative, Wealth, grow, interviewed }

fn report_on(estate: Estate) -> Report {
  :settled(found) = report.standing(estate) else panic("the interview is over")
  found
}

test "whoever is found, one release comes true, and brings everyone to their final share" (
  relatives: List<Relative>,
  code: Code,
  wealth: Wealth,
  is_found: [Bool; 16],
) {
  var traced = interviewed(grow(relatives), code, wealth)
  before = report_on(copy traced)
  for id in before.unknown {
    traced.family.set_fate(id, if is_found[id] { :living } else { :died_earlier })
  }

  come_true =
    releases(before).filter(release => release.supposed.all(it => it.is_alive == is_found[it.id]))
  expect come_true.size == 1
  expect come_true[0].payments.sum(payment => payment.cents) == before.settlement.held.cents
  for seat, share in report_on(traced).settlement.shares {
    released =
      come_true[0].payments.sum(payment => if payment.seat == seat { payment.cents } else { 0 })
    expect before.share(seat).cents + released == share.cents
  }
}
