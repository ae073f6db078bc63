// Where an estate stands, and the figures to show once it's settled.
import ./caution
import ./estate { Estate }
import ./family { Group, Id }
import ./fraction { Fraction }
import ./grains { Grains }
import ./interview { as_known, is_as_asked, is_in_play }
import ./law { Case, case_of, is_lawful }
import ./naming
import ./outcomes { Outcome, could_be, covers, is_sound }
import ./pools
import ./proofs/pairing { Pair }
import ./rounding { is_rounded_down, is_rounding_of }
import ./settlement { Settlement, Share, has_safe_cents, is_least, is_nothing }

part proofs/report

// Each unknown survival doubles the number of outcomes. With more than this, they aren't all tried.
// The claims write 10 and not this name, so that they pin the limit: changing it here alone fails
// the proofs.
pub const most_unknown = 10

pub type Standing = unfinished | settled(Report)

// A seat is a person's id, or the one after the last for the state.
pub type Seat = Size

// `unknown` has those in play whose survival is unknown, and the stand-ins of open lists, in the
// order that the outcomes go by. The claims are all about the family as it was entered, including
// those who are no longer in play.
pub type Report {
  pub readonly estate: Estate,
  pub readonly settlement: Settlement,
  pub readonly unknown: List<Id>,
  pub readonly names: List<Text>,
}
  claim @unknown == untraced(@estate)
  claim @settlement.shares.size == @estate.family.people.size + 1
    and @settlement.per_cent.value() > 0

  // What's paid and what's held make up the estate, both exactly and in cents.
  claim @settlement.shares.sum(share => share.cents) + @settlement.held.cents == @estate.value
  claim @settlement.shares.sum(share => share.exact.value()) + @settlement.held.exact.value()
    == @estate.value * @settlement.per_cent.value()
  claim @settlement.held.cents >= 0 and @settlement.held.exact.value() >= 0
  claim every share in @settlement.shares {
    share.cents >= 0
      and is_rounding_of(share.cents, share.exact, @settlement.per_cent, @estate.unit)
  }

  // Nothing goes to anyone who isn't known to be living.
  claim every id, person in @estate.family.people {
    person.fate == :living or is_nothing(@settlement.shares[id])
  }

  // The outcomes are what the code calls for, in ways that things could turn out, and none of them
  // gives anyone less than their share.
  claim @settlement.outcomes.size > 0 and every outcome in @settlement.outcomes {
    is_possible(outcome, @estate, @settlement.per_cent)
      and every at, share in @settlement.shares { settlement.is_within_outcome(share, at, outcome) }
  }

  // With ten or fewer unknown, they're all the ways, and each share is the least of them.
  claim if @unknown.size <= 10 {
    weighs_every_way(@settlement, @estate)
      and outcomes.is_in_order(@settlement.outcomes, @unknown)
      and every at, share in @settlement.shares {
        is_least(share, at, @settlement.outcomes)
          and has_safe_cents(
            share,
            at,
            @settlement.outcomes,
            @settlement.per_cent,
            @estate.unit,
            waits_on_a_list(@estate),
          )
      }
  }

  // With more, consequences.stet shows what follows from being settled as caution.stet says.
  claim if @unknown.size > 10 { caution.is_cautious(@settlement, @estate) }

  // Nothing is held unless it's waiting for someone.
  claim if @unknown.is_empty() { is_nothing(@settlement.held) }

pub spec fn untraced(estate: Estate) -> List<Int> {
  people = estate.family.people
  range_list(0, people.size)
    .filter(id => people[id].fate == :unknown and is_in_play(estate, people[id].group))
}

pub spec fn waits_on_a_list(estate: Estate) -> Bool {
  any person in estate.family.people { person.is_open_list() and is_in_play(estate, person.group) }
}

pub spec fn weighs_every_way(settlement: Settlement, estate: Estate) -> Bool {
  opaque

  every is_alive: List<Bool> {
    if could_be(is_alive, estate.family.people) {
      any outcome in settlement.outcomes {
        stands_for(outcome, is_alive, estate, settlement.per_cent)
      }
    }
  }
}

// Whether this is the outcome to go by, if these are the people who prove to be alive.
pub spec fn stands_for(
  outcome: Outcome,
  is_alive: [Bool],
  estate: Estate,
  per_cent: Grains,
) -> Bool {
  is_lawful(outcome.division.amounts, estate, is_alive, per_cent.value())
    and outcome.is_alive == in_play_only(is_alive, estate)
}

pub spec fn in_play_only(is_alive: [Bool], estate: Estate) -> List<Bool> {
  people = estate.family.people
  range_list(0, people.size)
    .map(id => is_in_play(estate, people[id].group) and is_alive.get(id) == true)
}

// An outcome has everyone who isn't in play as dead. This brings back those who are living.
pub spec fn survivors(outcome: Outcome, estate: Estate) -> List<Bool> {
  people = estate.family.people
  range_list(0, people.size)
    .map(id => people[id].fate == :living or outcome.is_alive.get(id) == true)
}

pub spec fn is_possible(outcome: Outcome, estate: Estate, per_cent: Grains) -> Bool {
  opaque

  is_alive = survivors(outcome, estate)
  could_be(is_alive, estate.family.people)
    and stands_for(outcome, is_alive, estate, per_cent)
    and outcomes.is_paid_in_full(outcome, estate, per_cent)
}

pub fn standing(estate: Estate) -> Standing {
  // There's a report on this estate as soon as the interview is over.
  spec is_over = interview.next_question(estate) is none
  claim match result {
    :unfinished => not is_over
    :settled(report) => is_over and report.estate == estate
  }

  if interview.next_question(estate) is not none { return :unfinished }

  people = estate.family.people
  in_play = interview.people_in_play(estate)
  unknown = in_play.filter(id => people[id].fate == :unknown).sorted()
  proof are_the_untraced(estate, in_play, unknown)
  names = naming.names(estate)
  if unknown.size > most_unknown {
    safe = caution.settle(estate)
    proof is_within_each_outcome(estate, safe)
    return :settled(Report { estate, settlement: safe, unknown, names })
  }

  asked = interview.as_asked(estate)
  found = settlement.settle(asked)
  proof holds_as_entered(estate, asked, found)
  :settled(Report { estate, settlement: found, unknown, names })
}

pub fn Standing.report(self) -> read Report? {
  :settled(found) = self else return none
  found
}

// Whether too many are unknown to try every outcome, so that the shares come from caution.stet.
pub fn Report.is_past_ten(self) -> Bool { @unknown.size > most_unknown }

pub fn Report.is_stand_in(self, seat: Seat) -> Bool {
  @estate.family.people.get(seat)?.is_stand_in else false
}

// The stand-ins of the open lists in play.
pub fn Report.open_lists(self) -> List<Id> { @unknown.filter(id => @is_stand_in(id)) }

pub fn Report.has_open_list(self) -> Bool { @unknown.any(id => @is_stand_in(id)) }

// Whether every amount is rounded down, and the odd cents are held.
pub fn Report.rounds_all_down(self) -> Bool {
  claim result == (@unknown.size > 10 or waits_on_a_list(@estate))

  @is_past_ten() or @has_open_list()
}

// Whether relatives who haven't been named would inherit in this outcome.
pub fn Report.unnamed_inherit(self, outcome: Outcome) -> Bool {
  @unknown.any(id => @is_stand_in(id) and not outcome.division.amounts[id].is_zero())
}

pub fn Report.state_seat(self) -> Seat { @estate.family.people.size }

// Everyone in play, in the interview's order, and then the state.
pub fn Report.seats(self) -> List<Seat> {
  claim has_each_seat_once(result, @estate)

  interview.people_in_play(@estate) + [@state_seat()]
}

pub spec fn has_each_seat_once(seats: [Seat], estate: Estate) -> Bool {
  people = estate.family.people
  seats.all_distinct(seat => seat)
    and (every seat in seats { seat <= people.size })
    and seats.has(people.size)
    and every id, person in people { seats.has(id) == is_in_play(estate, person.group) }
}

pub fn Report.name(self, seat: Seat) -> Text { @names.get(seat) else "The state" }

pub fn Report.share(self, seat: Seat) -> Share { @settlement.shares[seat] }

pub fn Report.fraction(self, exact: Grains) -> Fraction {
  claim result.bottom.value() > 0
  claim result.top.value() * @estate.value * @settlement.per_cent.value()
    == exact.value() * result.bottom.value()

  fraction.of(exact, @settlement.per_cent.mul_int(@estate.value))
}

pub fn Report.has_held(self) -> Bool {
  // No cent is ever held without being shown.
  claim result or is_nothing(@settlement.held)

  // Only a report that rounds everything down holds odd cents when no fraction is held.
  claim @rounds_all_down() or result == (@settlement.held.exact.value() != 0)

  proof if not @rounds_all_down() and @settlement.held.exact.value() == 0 { no_cent_is_held(self) }
  not @settlement.held.exact.is_zero() or @settlement.held.cents != 0
}

// A share of less than a cent still counts.
pub fn Report.is_heir(self, seat: Seat) -> Bool { not @share(seat).exact.is_zero() }
