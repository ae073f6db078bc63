// The same family under each of the codes.
import fields
import ./codes { Code }
import ./estate { Estate }
import ./interview
import ./prospects
import ./report { Report, Seat }

// `cents` has an amount for each code. It's none where the code can't settle the estate yet.
// `amount_could_rise` has the codes under which more could come from what's held.
pub data Row { id: Text, name: Text, cents: List<Int?>, amount_could_rise: List<Code> = [] }
pub Row is fields.Fields

// `needs_answers` has the codes that would ask about something which the interview hasn't.
pub data Comparison { rows: List<Row>, needs_answers: List<Code> }

pub fn compare(current: Report) -> Comparison {
  reports = Code.all.map(code => under(current, code))
  var seats = List<Seat>()
  for found in reports {
    settled = found else continue
    seats += settled.seats().filter(seat => settled.is_heir(seat) and not seats.has(seat))
  }

  var rows = seats.map(seat => Row {
    id: "{seat}",
    name: current.name(seat),
    cents: reports.map(found => found?.share(seat).cents),
    amount_could_rise: Code.all.filter(
      code => reports[Int(code)] is some(found) and prospects.amount_could_rise(found, seat)
    ),
  })

  if reports.any(found => found?.has_held() else false) {
    rows.push(Row {
      id: "held",
      name: "Held back",
      cents: reports.map(found => found?.settlement.held.cents),
    })
  }

  needs_answers =
    Code.all.filter(code => interview.next_question(Estate { ..current.estate, code }) is not none)
  Comparison { rows, needs_answers }
}

fn under(current: Report, code: Code) -> Report? {
  if code == current.estate.code { return current }

  report.standing(Estate { ..current.estate, code }).report()
}
