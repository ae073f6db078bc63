import ./codes { Code }
import ./estate { Estate }
import ./families { Relative, Wealth, grow, grow_uncertain, interviewed }
import ./helpers { estate_of, list, list_children, report_on }
import ./money { Unit }

fn expect_one_release(take traced: Estate, is_found: [Bool]) {
  before = report_on(copy traced)
  for id in before.unknown {
    traced.family.set_fate(id, if is_found[id] { :living } else { :died_earlier })
  }

  come_true =
    releases(before).filter(release => release.supposed.all(it => it.is_alive == is_found[it.id]))
  expect come_true.size == 1
  expect come_true[0].payments.sum(payment => payment.cents) == before.settlement.held.cents
  for seat, share in report_on(traced).settlement.shares {
    released =
      come_true[0].payments.sum(payment => if payment.seat == seat { payment.cents } else { 0 })
    expect before.share(seat).cents + released == share.cents
  }
}

test "whoever is found, one release comes true, and brings everyone to their final share" (
  relatives: List<Relative>,
  code: Code,
  wealth: Wealth,
  unit: Unit,
  is_found: [Bool; 16],
) {
  expect_one_release(interviewed(grow(relatives), code, wealth, unit: unit), is_found)
}

test "one does with all ten unknown survivals" (
  relatives: [Relative; 13],
  has_descendants: Bool,
  code: Code,
  wealth: Wealth,
  unit: Unit,
  is_found: [Bool; 13],
) {
  set_time_limit(120s)
  expect_one_release(
    interviewed(grow_uncertain(relatives, 10, has_descendants), code, wealth, unit: unit),
    is_found,
  )
}

fn released(estate: Estate) -> List<Text> {
  found = report_on(estate)
  releases(found).map(release => {
    supposed = release.supposed.map(it => "{found.name(it.id)}{if it.is_alive { "" } else { "+" }}")
    paid = release.payments.map(payment => "{found.name(payment.seat)} {payment.cents}")
    held: List<Text> = if release.still_held > 0 { ["held {release.still_held}"] } else { [] }
    "{supposed.join(" ")}: {(paid + held).join(", ")}"
  })
}

test "releases name the right people when a spouse was added after the children" {
  var estate = estate_of(6, :brackwater, children: "Ann?")
  list_children(edit estate.family, "Ann", "Ben")
  list(edit estate.family, :spouse, "Sam?")
  expect released(estate) == [
    "Ann Sam: Sam 200, Ann 400",
    "Ann Sam+: Ann 600",
    "Ann+ Sam: Sam 200, Ben 400",
    "Ann+ Sam+: Ben 600",
  ]
}

test "someone unknown who is no longer in play makes no outcomes" {
  var estate = estate_of(6, :corrow, children: "Ann")
  list_children(edit estate.family, "Ann", "Ben?")
  list(edit estate.family, :spouse, "Sam?")
  expect released(estate) == ["Sam: Sam 600", "Sam+: Ann 600"]
}

test "a list only makes two releases where its members could inherit" {
  var estate = estate_of(6, :corrow, children: "Ann, Jon?")
  list_children(edit estate.family, "Jon", "...")
  expect released(estate)
    == ["Jon: Jon 300", "Jon+ Jon's children+: Ann 300", "Jon+ Jon's children: held 300"]
}

test "where the unnamed would inherit, the named are brought up to their shares, rounded down" {
  var estate = estate_of(1, :dunhollow, children: "Ann, Ben+, Cy?, Di")
  list_children(edit estate.family, "Ben", "...")
  list_children(edit estate.family, "Cy", "")
  expect released(estate) == [
    "Cy Ben's children+: Ann 9, Cy 33, Di 8",
    "Cy Ben's children: Cy 25, held 25",
    "Cy+ Ben's children+: Ann 25, Di 25",
    "Cy+ Ben's children: Ann 8, Di 8, held 34",
  ]
}
