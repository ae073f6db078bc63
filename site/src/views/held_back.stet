// What's held back, whom it waits for, and where it goes once that's known.
import ../rules/family { Group, Id }
import ../rules/releases { Release }
import ../rules/report { Report }
import ../session
import ../words/held_words

const first_few = 8

// Paper has no button to show the rest, so it gets them all, unless there are more than this.
const most_printed = 64

pub view HeldBack(report: Report) {
  live all = releases.listed(report)
  live awaited = releases.awaited(report, @all)

  <section class="held-back">
    <h2>{held_words.heading(report)}</h2>
    if held_words.awaited_note(report, @awaited) is some(note) { <p>{note}</p> }
    if held_words.open_lists_note(report) is some(note) { <p class="open-lists">{note}</p> }
    if held_words.past_ten_note(report) is some(note) { <p class="unlisted">{note}</p> }
    <ReleaseList report={report} all={@all}/>
    for id in @awaited {
      if report.is_stand_in(id) {
        <ListNews group={report.estate.family.people[id].group} name={report.name(id)}/>
      } else {
        <News id={id} name={report.name(id)}/>
      }
    }
  </section>
}

// Those that only the paper has are drawn too, and hidden on the screen.
view ReleaseList(report: Report, all: [Release]) {
  var shows_all = false

  live on_screen = if @shows_all { all.size } else { min(all.size, first_few) }
  live on_paper = if all.size <= most_printed { all.size } else { @on_screen }

  <ul class="releases">
    for at, release in all[..@on_paper] key at {
      <ReleaseItem report={report} release={release} class.print-only={at >= @on_screen}/>
    }
  </ul>
  if @on_paper < all.size {
    <p class="left-out print-only">{held_words.left_out_note(@on_paper, all.size)}</p>
  }
  if @on_screen < all.size {
    <button class="more" on.click={@shows_all = true}>
      "Show all {all.size.with_commas()} outcomes"
    </button>
  }
}

view ReleaseItem(report: Report, release: Release, ...li) {
  <li ...>
    <h3>{held_words.condition(report, release)}</h3>
    for payment in release.payments key payment.seat {
      <p class="payment">
        <span>{report.name(payment.seat)}</span>" "
        <span>"+{report.estate.unit.amount_text(payment.cents)}"</span>
      </p>
    }
    if release.still_held > 0 {
      <p class="payment still-held">
        <span>"Stays held until they're named"</span>" "
        <span>{report.estate.unit.amount_text(release.still_held)}</span>
      </p>
    }
  </li>
}

view News(id: Id, name: Str) {
  <div class="news screen-only">
    <span>"Is there news of {name}?"</span>
    <button class="small" aria-label="{name} is living" on.click={session.set_fate(id, :living)}>
      "Living"
    </button>
    <button
      class="small"
      aria-label="{name} died earlier"
      on.click={session.set_fate(id, :died_earlier)}
    >
      "Died earlier"
    </button>
  </div>
}

view ListNews(group: Group, name: Str) {
  <div class="news screen-only">
    <span>"Is there news of {name}?"</span>
    <button
      class="small"
      aria-label="There are no others: {name}"
      on.click={session.close_list(group)}
    >
      "There are no others"
    </button>
    <button
      class="small"
      aria-label="Name them: {name}"
      on.click={session.revise(:question(:who(group)))}
    >
      "Name them"
    </button>
  </div>
}
