// What's held back, whom it waits for, and where it goes once that's known.
import ../rules/family { Group, Id }
import ../rules/releases { Release }
import ../rules/report { Report, most_unknown }
import ../session
import ../words/kinship
import ../words/reasons

const first_few = 8

// Paper has no button to show the rest, so it gets them all, unless there are more than this.
const most_printed = 64

pub view HeldBack(report: Report) {
  var shows_all = false

  live all: List<Release> = if report.is_past_ten() or not report.has_held() {
    []
  } else {
    releases.releases(report)
  }

  live lists = report.open_lists()
  live awaited = releases.awaited(report, @all)
  live shown_count = if @shows_all { @all.size } else { min(@all.size, first_few) }
  live printed_count = if @all.size <= most_printed { @all.size } else { @shown_count }

  <section class="held-back">
    if report.has_held() {
      <h2>"{report.estate.unit.amount_text(report.settlement.held.cents)} is held back"</h2>
      paid = if report.is_past_ten() or not @lists.is_empty() {
        "no more than the least"
      } else {
        "the least"
      }
      <p>
        "It waits for news of {kinship.names(report, @awaited)}. Each heir is paid {paid} that they could get, so nobody will have to pay anything back."
      </p>
    } else {
      <h2>"Nothing is held back"</h2>
    }
    if not @lists.is_empty() {
      <p class="open-lists">
        "There may be any number of others among {kinship.names(report, @lists)}. While a list is open, every amount is rounded down."
      </p>
    }
    if report.is_past_ten() {
      <p class="unlisted">
        "{unknowns_text(report)}, which makes too many outcomes to list. Until it's {most_unknown} or fewer, this can't say where the money would go, and every amount is rounded down."
      </p>
    }
    <ul class="releases">
      for at, release in @all[..@printed_count] key at {
        <ReleaseItem report={report} release={release} class.print-only={at >= @shown_count}/>
      }
    </ul>
    if @printed_count < @all.size {
      <p class="left-out print-only">
        "These are the first {@printed_count} of {@all.size.with_commas()} ways that it could be released."
      </p>
    }
    if @shown_count < @all.size {
      <button class="more" on.click={@shows_all = true}>
        "Show all {@all.size.with_commas()} outcomes"
      </button>
    }
    for id in @awaited {
      if report.is_stand_in(id) {
        <ListNews group={report.estate.family.people[id].group} name={report.name(id)}/>
      } else {
        <News id={id} name={report.name(id)}/>
      }
    }
  </section>
}

fn unknowns_text(report: Report) -> Text {
  (count, lists) = (report.unknown.size, report.open_lists().size)
  if lists == 0 { return "The survival of {count} relatives is unknown" }

  "There are {count} unknowns, counting {lists.with_noun("open list", "open lists")}"
}

view ReleaseItem(report: Report, release: Release, ...li) {
  <li ...>
    <h3>
      if release.supposed.is_empty() {
        "Whatever the news"
      } else {
        "If {reasons.supposing(report, release.supposed)}"
      }
    </h3>
    for payment in release.payments key payment.seat {
      <p class="payment">
        <span>{report.name(payment.seat)}</span>" "
        <span>"+{report.estate.unit.amount_text(payment.cents)}"</span>
      </p>
    }
    if release.still_held > 0 {
      <p class="payment still-held">
        <span>"Stays held until they're named"</span>" "
        <span>{report.estate.unit.amount_text(release.still_held)}</span>
      </p>
    }
  </li>
}

view News(id: Id, name: Str) {
  <div class="news screen-only">
    <span>"Is there news of {name}?"</span>
    <button class="small" aria-label="{name} is living" on.click={session.set_fate(id, :living)}>
      "Living"
    </button>
    <button
      class="small"
      aria-label="{name} died earlier"
      on.click={session.set_fate(id, :died_earlier)}
    >
      "Died earlier"
    </button>
  </div>
}

view ListNews(group: Group, name: Str) {
  <div class="news screen-only">
    <span>"Is there news of {name}?"</span>
    <button
      class="small"
      aria-label="There are no others: {name}"
      on.click={session.close_list(group)}
    >
      "There are no others"
    </button>
    <button
      class="small"
      aria-label="Name them: {name}"
      on.click={session.revise(:question(:who(group)))}
    >
      "Name them"
    </button>
  </div>
}
