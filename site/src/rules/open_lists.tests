// Tries made-up families in which some lists are open.
import ./caution
import ./codes { Code }
import ./families {
  Relative, Sketch, Wealth, grow_deep, interviewed, positions, with_missing, with_open_lists,
}
import ./family { Fate, Person }
import ./helpers { in_cents, report_on }
import ./model
import ./money { Unit }
import ./releases
import ./report { Report }

test "each heir has what the model says they're sure of, rounded down" (
  sketch: Sketch,
  wealth: Wealth,
  unit: Unit,
) {
  set_time_limit(120s)
  truth = sketch.truth()
  for code in Code.all {
    estate = interviewed(truth, code, wealth, unit: unit)
    found = report_on(estate).settlement

    // The interview never hears of a list that's out of play, so that has to change nothing.
    least = model.least_sure(truth, code, wealth.cents)
    seats = positions(estate, truth)
    for at, expected in least {
      expect expected
        == if seats.find(at) is some(seat) {
          in_cents(found.shares[seat].exact, found)
        } else {
          model.exact(0)
        }
    }

    if not estate.family.has_open_list() { continue }
    for seat, at in seats {
      expect found.shares[seat].cents == least[at].rounded_down(unit)
    }

    expect found.shares.sum(share => share.cents) + found.held.cents == estate.value
  }
}

// The cautious calculation doesn't need there to be many unknown, and the model is quicker with
// few.
test "settled cautiously, it's the same, or from a pool it may be less but not nothing" (
  sketch: Sketch,
  wealth: Wealth,
  unit: Unit,
) {
  set_time_limit(120s)
  truth = sketch.truth()
  for code in Code.all {
    estate = interviewed(truth, code, wealth, unit: unit)
    (found, least) = (caution.settle(estate), model.least_sure(truth, code, wealth.cents))
    for seat, at in positions(estate, truth) {
      given = in_cents(found.shares[seat].exact, found)
      expect found.shares[seat].cents == given.rounded_down(unit)
      if code == :corrow and truth.get(at)?.group is some(:children_of(_)) {
        expect not least[at].is_below(given) and (given.top > 0) == (least[at].top > 0)
      } else {
        expect given == least[at]
      }
    }
  }
}

// Someone who turns up, in an open list or below another who has.
data Newcomer { place: u8, is_living: Bool }

// The whole family, once every survival is known and every list is closed.
fn as_it_proves(take people: List<Person>, news: [Bool], newcomers: [Newcomer]) -> List<Person> {
  var groups = people.filter(person => person.is_stand_in).map(person => person.group)
  for at, edit person in people {
    if person.fate != :unknown { continue }
    person.fate = if news[at] and not person.is_stand_in { :living } else { :died_earlier }
  }

  for newcomer in newcomers {
    fate: Fate = if newcomer.is_living { :living } else { :died_earlier }
    group = groups[Int(newcomer.place) % groups.size]
    if not newcomer.is_living { groups.push(:children_of(people.size)) }
    people.push(Person { name: "{people.size}", fate, group })
  }

  people
}

type Newcomers = List<Newcomer> where it.size <= 20

test "nobody is paid more than they'd get, whoever turns up" (
  sketch: Sketch,
  wealth: Wealth,
  unit: Unit,
  news: [Bool; 11],
  newcomers: Newcomers,
) {
  set_time_limit(120s)
  truth = sketch.truth()
  whole = as_it_proves(sketch.truth(), news, newcomers)
  for code in Code.all {
    estate = interviewed(truth, code, wealth, unit: unit)
    found = report_on(estate).settlement
    due = report_on(interviewed(whole, code, wealth, unit: unit))
    for seat, share in found.shares {
      if share.exact.is_zero() and share.cents == 0 { continue }

      name = estate.family.people.get(seat)?.name
      final =
        due.share(due.estate.family.people.find_where(it => it.name == name) else due.state_seat())
      expect share.cents <= final.cents
      expect not in_cents(final.exact, due.settlement).is_below(in_cents(share.exact, found))
    }
  }
}

test "one release comes true, and pays what's then sure, or else everything" (
  sketch: Sketch,
  wealth: Wealth,
  unit: Unit,
  news: [Bool; 11],
) {
  set_time_limit(120s)
  var traced = sketch.truth()
  for at, edit person in traced {
    if person.fate == :unknown {
      person.fate = if news[at] { :living } else { :died_earlier }
    }
  }

  for code in Code.all {
    estate = interviewed(sketch.truth(), code, wealth, unit: unit)
    (found, seats) = (report_on(estate), positions(estate, traced))
    [release] = releases.releases(found)
        .filter(it => it.supposed.all(one => one.is_alive == news[seats[one.id]]))
      else panic("exactly one comes true")
    expect release.payments.sum(payment => payment.cents) + release.still_held
      == found.settlement.held.cents

    sure = model.sure_shares(traced, code, wealth.cents)
    var named_total = model.exact(0)
    for share in sure { named_total = named_total.plus(share) }
    unnamed_inherit = named_total != model.exact(wealth.cents)
    expect (release.still_held > 0) == unnamed_inherit

    for seat, at in seats {
      paid = release.payments.sum(payment => if payment.seat == seat { payment.cents } else { 0 })
      expect found.share(seat).cents + paid
        == if unnamed_inherit {
          sure[at].rounded_down(unit)
        } else {
          model.rounded(sure, wealth.cents, seats, unit: unit)[at].cents
        }
    }
  }
}

// Gives some news of one of those who are unknown. For a list, it's that there are no others.
fn after_news(before: Report, who: u8, is_alive: Bool) -> Report {
  id = before.unknown[Int(who) % before.unknown.size]
  var estate = copy before.estate
  estate.family.set_fate(
    id,
    if is_alive and not before.is_stand_in(id) { :living } else { :died_earlier },
  )
  report_on(estate)
}

test "no news takes back a cent, down to the last of it" (
  sketch: Sketch,
  code: Code,
  wealth: Wealth,
  unit: Unit,
  news: [(u8, Bool); 8],
) {
  set_time_limit(120s)
  var before = report_on(interviewed(sketch.truth(), code, wealth, unit: unit))
  for (who, is_alive) in news {
    if before.unknown.is_empty() { break }

    after = after_news(before, who, is_alive)
    for seat, share in after.settlement.shares { expect share.cents >= before.share(seat).cents }

    before = after
  }

  expect not before.has_held()
}

test "nor does it from past ten, where each open list counts as one" (
  relatives: [Relative; 6],
  extras: [u8; 10],
  lists: [u8; 6],
  news: [(u8, Bool); 4],
  code: Code,
  wealth: Wealth,
  unit: Unit,
) {
  set_time_limit(120s)
  named = with_missing(grow_deep(relatives, :children), 10, extras, code, wealth)
  var before = report_on(interviewed(with_open_lists(named, lists), code, wealth, unit: unit))
  for (who, is_alive) in news {
    if not before.is_past_ten() { break }

    after = after_news(before, who, is_alive)
    for seat, share in after.settlement.shares { expect share.cents >= before.share(seat).cents }

    before = after
  }
}
