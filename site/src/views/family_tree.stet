// Draws the family tree.
import ../chart/basis { Basis }
import ../chart/fitting { font_size }
import ../chart/layout { Card, Chart, card_height, card_width }
import ../chart/lines
import ../chart/marks { Flow, Mark }
import ../rules/estate { Estate }
import ../rules/family { Id }
import ../rules/report { Report }

pub view FamilyTree(
  estate: Estate,
  report: Report?,
  chart: Chart,
  basis: Basis = :whole_estate,
  can_pick: Bool = false,
  picked: Id? = none,
  on.pick: Id,
  on.tab_to: Card,
) {
  <svg
    class="tree"
    role="group"
    aria-label="Family tree"
    viewBox="0 0 {chart.width} {chart.height}"
    style.max-width="{chart.width}px"
  >
    for flow in Flow.all {
      for card in chart.cards key card.subject {
        if card.group is none or marks.flow_to(report, card.subject) != flow { continue }
        <polyline class="line flow-{flow.name}" points={points_text(lines.line_to(chart, card))}/>
      }
    }
    for card in chart.cards key card.subject {
      mark = marks.for_subject(estate, report, basis, card.subject)
      if can_pick and card.subject is :person(id) {
        <TreeCard
          card={card}
          mark={mark}
          role="button"
          tabindex="0"
          aria-pressed={picked == id}
          on.click={on.pick(id)}
          on.keydown.enter={on.pick(id)}
          on.keydown.space.prevent={on.pick(id)}
          on.keyup={if event.key == "Tab" { on.tab_to(card) }}
        />
      } else {
        <TreeCard card={card} mark={mark} role="img"/>
      }
    }
  </svg>
}

fn points_text(points: [(Int, Int)]) -> Text { points.map(((x, y)) => "{x},{y}").join(" ") }

view TreeCard(card: Card, mark: Mark, ...g) {
  live name = fitting.shortened(mark.name)
  live has_exact = not mark.exact.is_empty()

  <g
    class="kin tone-{mark.tone.name}"
    aria-label={mark.spoken()}
    transform="translate({card.x} {card.y})"
    ...
  >
    <rect class="face" x={-card_width / 2} width={card_width} height={card_height} rx="8"/>
    <text class="name" y="24" font-size={fitting.name_size(mark.name)}>{@name}</text>
    <text class="relation" y="40" font-size={font_size(mark.relation, 11)}>{mark.relation}</text>
    <text
      class="figure"
      y={if @has_exact { 62 } else { 70 }}
      font-size={font_size(mark.figure, if @has_exact { 19 } else { 22 })}
    >
      {mark.figure}
    </text>
    if @has_exact {
      <g class="exact"><text y="75" font-size={font_size(mark.exact, 10)}>{mark.exact}</text></g>
    }
    <text
      class="caption"
      y={if mark.figure.is_empty() { 76 } else if @has_exact { 91 } else { 89 }}
    >
      {mark.caption}
    </text>
    if not mark.tag.is_empty() { <Tag text={mark.tag}/> }
  </g>
}

view Tag(text: Str) {
  live size = font_size(text, 11)
  live width = fitting.pixels(text, @size) + 16

  <g class="tag">
    <rect x={-@width / 2} y={card_height - 7} width={@width} height="18" rx="9"/>
    <text y={card_height + 6} font-size={@size}>{text}</text>
  </g>
}
