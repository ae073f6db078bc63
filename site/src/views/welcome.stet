// The first screen.
import widgets/tabs
import ../chart/marks
import ../examples { Example }
import ../rules/report { Report }
import ../session
import ./details_form { DetailsForm }
import ./family_tree { FamilyTree }

pub view Welcome() {
  <main class="welcome">
    <section class="opening">
      <h1>"Someone has died without a will. Who inherits?"</h1>
      <p class="lead">
        "Answer a few questions about the family, and only the ones that matter. You'll get each heir's exact share, and the reason for it."
      </p>
      if session.has_refused_save {
        <p class="alert warning" role="status">
          "A saved estate couldn't be read. Beginning another will replace it."
        </p>
      }
      <DetailsForm given={none} submit_label="Begin the interview" on.done={session.open(value)}/>
    </section>
    <Showcase/>
  </main>
}

view Showcase() {
  var example = Example.missing_son

  live estate = @example.estate()
  live settled: Report? = report.standing(@estate).report()

  <section class="showcase paper" aria-label="Examples">
    <tabs.Tabs
      id="examples"
      aria-label="Examples"
      items={Example.all}
      selected={@example}
      on.select={@example = value}
    >
      view label(it) { {it.title} }
    </tabs.Tabs>
    <tabs.Panel id="examples">
      <div class="specimen">
        <FamilyTree
          estate={@estate}
          report={@settled}
          chart={marks.chart_for(@estate, @settled, none)}
        />
      </div>
      <footer>
        <p>{@example.story}</p>
        <button on.click={session.open(@estate)}>"Open this example"</button>
      </footer>
    </tabs.Panel>
  </section>
}
