// The lines between cards. Each runs the way that money would, outward from the person who died.
import ./layout { Card, Chart, Subject, card_height, middle, row_gap }

// The corners of the line that reaches this card. Lines are drawn behind the cards.
pub fn line_to(chart: Chart, card: Card) -> List<(Int, Int)> {
  group = card.group else return []
  deceased = card_for(chart, :deceased)
  over_deceased = deceased.y - row_gap / 2
  match group {
    :spouse => [center(deceased), center(card)]
    :children => elbow(deceased, card)
    :children_of(head) => elbow(card_for(chart, :person(head)), card)
    :siblings => elbow(deceased, card)
    :parents => {
      between = middle(chart.cards.filter(other => other.group == :parents))
      [
        center(deceased),
        (deceased.x, over_deceased),
        (between, over_deceased),
        (between, center(card).1),
        center(card),
      ]
    }
  }
}

// It turns just above the card that it reaches.
fn elbow(from: Card, to: Card) -> List<(Int, Int)> {
  turn = to.y - row_gap / 2
  [center(from), (from.x, turn), (to.x, turn), center(to)]
}

fn center(card: Card) -> (Int, Int) { (card.x, card.y + card_height / 2) }

fn card_for(chart: Chart, subject: Subject) -> Card {
  chart.cards.first_where(card => card.subject == subject)
    else panic("a head is drawn with their branch")
}
