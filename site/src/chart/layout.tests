import ../rules/codes { Code }
import ../rules/families { Relative, Wealth, grow, interviewed, with_open_lists }
import ../rules/helpers { estate_of, list_children }

test "a head is centered over their children, and a childless sibling sits close" {
  var estate = estate_of(500_000, :corrow, spouse: "Sam", children: "Ann, Ben+")
  list_children(edit estate.family, "Ben", "Cat, Dan")
  places = arrange(estate, none, []).cards.map(card => (card.x, card.y))

  // These are Pat, Ann, Ben, Cat, Dan and Sam.
  expect places == [(182, 20), (96, 168), (268, 168), (182, 316), (354, 316), (354, 20)]
}

test "everyone in play is drawn once, inside the chart and clear of the others" (
  relatives: List<Relative>,
  code: Code,
  wealth: Wealth,
  lists: List<u8>,
) {
  estate = interviewed(with_open_lists(grow(relatives), lists), code, wealth)
  chart = arrange(estate, none, [:state, :held_back])
  drawn = chart.cards.filter_map(card => if card.subject is :person(id) { id } else { none })
  expect drawn.sorted() == interview.people_in_play(estate).sorted()

  for at, card in chart.cards {
    expect card_width / 2 <= card.x <= chart.width - card_width / 2
    expect 0 <= card.y <= chart.height - card_height
    expect chart.cards[..at].all(
      other => other.y != card.y or (other.x - card.x).abs() >= column_step
    )
  }
}
