// The family tree, and under it the reasons for whoever has been picked.
import icons { Icon }
import extra/zoomable { Zoom, Zoomable }
import ../chart/basis { Basis }
import ../chart/layout { Card }
import ../chart/marks
import ../chart/opening { Frame }
import ../ruler { Ruler }
import ../rules/estate { Estate }
import ../rules/family { Group, Id }
import ../rules/interview
import ../rules/naming
import ../rules/report { Report }
import ../session
import ../words/kinship
import ../words/reasons
import ./family_tree { FamilyTree }
import ./fate_picker { FatePicker }

pub view TreeFigure(estate: Estate, report: Report?) {
  var frame: Frame? = none
  var zoom = Zoom.new()
  var opened = Zoom.new()

  live asking: Group? = if session.topic is some(:question(:who(group))) { group } else { none }
  live basis: Basis = if report is some(settled) { basis.choose(settled) } else { :whole_estate }
  live can_pick = session.topic is none
  live picked: Id? = if @can_pick
      and session.picked is some(id)
      and interview.people_in_play(estate).has(id) {
    id
  } else {
    none
  }

  live chart = marks.chart_for(estate, report, @asking)
  live smallest_name = marks.smallest_name(estate, @chart)

  // Each relative widens the tree by one card at most, and a phone is wider than a card.
  live most_zoom = F64(max(8, estate.family.people.size))

  task keep_readable {
    restart on @chart, @smallest_name

    loop {
      await next_draw()
      @frame = Ruler.measure(".zoomable-frame")
      if @frame is some(measured) { reopen(opening.zoom_for(@chart, @smallest_name, measured)) }
      await Window.wait_for(["resize"])
    }
  }

  // Whatever the visitor has chosen is kept, be it the scale or just the place.
  fn reopen(start: Zoom) {
    if @zoom == @opened {
      @zoom = start
    } else if @zoom.scale == @opened.scale {
      @zoom = Zoom.new(scale: start.scale, x: @zoom.x, y: @zoom.y)
    }

    @opened = start
  }

  fn follow_focus(card: Card) {
    if @frame is some(measured) {
      @zoom = opening.centered_on(card, @chart, measured, @zoom.scale)
    }
  }

  <figure
    class="paper"
    style.--readable-height="{F64(@chart.height) * opening.readable_size(@smallest_name)}px"
  >
    <Zoomable label="Zoom in on the tree" most={@most_zoom} zoom={edit @zoom}>
      <FamilyTree
        estate={estate}
        report={report}
        chart={@chart}
        basis={@basis}
        can_pick={@can_pick}
        picked={@picked}
        on.pick={session.pick(value)}
        on.tab_to={follow_focus(value)}
      />
    </Zoomable>
    if @zoom.scale > 1.0 {
      <p class="more-tree screen-only">"There's more of the tree. Drag it, or zoom out."</p>
    }
    if @picked is some(id) {
      <PersonPanel estate={estate} report={report} id={id}/>
    }
    if report is some(settled) {
      <figcaption>
        {@basis.note(settled)}
        if @can_pick {
          <span class="screen-only">
            " Pick anyone to see why, or to change whether they survived."
          </span>
        }
      </figcaption>
    }
  </figure>
}

view PersonPanel(estate: Estate, report: Report?, id: Id) {
  live name = naming.names(estate)[id]

  <section class="person-panel screen-only" aria-label="About {@name}">
    <header>
      if estate.family.people[id].is_stand_in {
        <h2>"{@name} " <small>"An open list"</small></h2>
      } else {
        <h2>"{@name} " <small>{kinship.relation(estate.family, id)}</small></h2>
        <FatePicker
          fate={estate.family.people[id].fate}
          title={@name}
          number={id}
          on.pick={session.set_fate(id, value)}
        />
      }
      <button class="icon ghost" aria-label="Close" on.click={session.pick(none)}>
        <Icon name={icons.x}/>
      </button>
    </header>
    if report is some(settled) {
      <ol aria-live="polite">
        for at, sentence in reasons.for_seat(settled, id) key at { <li>{sentence}</li> }
      </ol>
    }
  </section>
}
