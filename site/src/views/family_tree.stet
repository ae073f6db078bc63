// Draws the family tree.
import ../chart/layout { Card, card_height, card_width }
import ../chart/lines
import ../chart/marks { Mark }
import ../rules/estate { Estate }
import ../rules/family { Group }

pub view FamilyTree(estate: Estate, asking: Group?) {
  live chart = layout.arrange(estate, asking, false)

  <svg
    class="tree"
    role="group"
    aria-label="Family tree"
    viewBox="0 0 {@chart.width} {@chart.height}"
    style.max-width="{@chart.width}px"
  >
    for card in @chart.cards key card.subject {
      <polyline class="line" points={points_text(lines.line_to(@chart, card))}/>
    }
    for card in @chart.cards key card.subject {
      <TreeCard card={card} mark={marks.for_subject(estate, card.subject)}/>
    }
  </svg>
}

fn points_text(points: [(Int, Int)]) -> Text { points.map(((x, y)) => "{x},{y}").join(" ") }

view TreeCard(card: Card, mark: Mark, ...g) {
  <g
    class="kin tone-{mark.tone.name}"
    aria-label={mark.spoken()}
    transform="translate({card.x} {card.y})"
    ...
  >
    <rect class="face" x={-card_width / 2} width={card_width} height={card_height} rx="8"/>
    <text class="name" y="24" font-size={fitted(mark.name, 16)}>{shortened(mark.name)}</text>
    <text class="relation" y="40">{mark.relation}</text>
    <text class="figure" y="70" font-size={fitted(mark.figure, 22)}>{mark.figure}</text>
    <text class="caption" y={if mark.figure.is_empty() { 76 } else { 89 }}>
      {mark.caption}
    </text>
  </g>
}

const longest_name = 22

fn shortened(name: Str) -> Text {
  if name.char_count() <= longest_name { return name }

  var kept = ""
  for letter in name.chars {
    if kept.char_count() < longest_name - 1 { kept.push_char(letter) }
  }

  "{kept}…"
}

// SVG doesn't wrap or shrink text, so a long line gets a smaller font, by a guess at its width.
fn fitted(text: Str, largest: Int) -> Int { (255 / max(text.char_count(), 1)).clamp(11, largest) }
