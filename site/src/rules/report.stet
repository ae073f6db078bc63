// Where an estate stands, and the figures to show once it's settled.
import ./estate { Estate }
import ./family { Id }
import ./fraction { Fraction }
import ./grains { Grains }
import ./interview
import ./settlement { Settlement, Share }

// Each unknown survival doubles the number of outcomes to work out.
pub const most_unknown = 10

pub type Standing = unfinished | too_many_unknown(count: Int) | settled(Report)

// A seat is a person's id, or the one after the last for the state.
pub type Seat = Size

// `unknown` has those in play whose survival is unknown, in the order that the outcomes go by.
pub data Report { estate: Estate, settlement: Settlement, unknown: List<Id> }

pub fn standing(estate: Estate) -> Standing {
  if interview.next_question(estate) is not none { return :unfinished }

  people = estate.family.people
  unknown = interview.people_in_play(estate).filter(id => people[id].fate == :unknown).sorted()
  if unknown.size > most_unknown { return :too_many_unknown(unknown.size) }

  :settled(Report { estate, settlement: settlement.settle(interview.as_asked(estate)), unknown })
}

pub fn Standing.report(self) -> read Report? {
  :settled(found) = self else return none
  found
}

pub fn Report.state_seat(self) -> Seat { @estate.family.people.size }

// Everyone in play, in the interview's order, and then the state.
pub fn Report.seats(self) -> List<Seat> { interview.people_in_play(@estate) + [@state_seat()] }

pub fn Report.name(self, seat: Seat) -> Text {
  @estate.family.people.get(seat)?.name else "The state"
}

pub fn Report.share(self, seat: Seat) -> Share { @settlement.shares[seat] }

pub fn Report.fraction(self, exact: Grains) -> Fraction {
  fraction.of(exact, @settlement.per_cent.mul_int(@estate.value))
}

pub fn Report.has_held(self) -> Bool { not @settlement.held.exact.is_zero() }

// A share of less than a cent still counts.
pub fn Report.is_heir(self, seat: Seat) -> Bool { not @share(seat).exact.is_zero() }

// Whether some outcome gives this seat a larger share than it has today.
pub fn Report.could_gain(self, seat: Seat) -> Bool {
  least = @share(seat).exact
  @settlement.outcomes.any(outcome => outcome.division.amounts[seat] != least)
}

// The most cents that could still come to this seat from what's held.
pub fn Report.most_to_come(self, seat: Seat) -> Int {
  (@settlement.outcomes.map(outcome => outcome.cents[seat]).max() else 0) - @share(seat).cents
}
