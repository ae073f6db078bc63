// An open estate.
import ../rules/estate { Estate }
import ../rules/money
import ../rules/naming
import ../rules/report { Report }
import ../session
import ./code_panel { CodePanel }
import ./held_back { HeldBack }
import ./interview_card { Answers, InterviewCard }
import ./other_codes { OtherCodes }
import ./share_table { ShareTable, Unpaid }
import ./tree_figure { TreeFigure }

pub view Workspace(estate: Estate) {
  live settled: Report? = session.standing.report()

  <main class="workspace">
    if session.topic is some(topic) {
      <div class="asking screen-only">
        <InterviewCard key={(session.edition, topic)} estate={estate} topic={topic}/>
      </div>
    }
    <div class="sheet">
      <div class="first-sheet">
        <hgroup>
          // When the last question goes, the focus moves on to the result.
          <h1 tabindex="-1" autofocus={session.topic is none}>
            "The estate of {naming.deceased(estate)}"
          </h1>
          <p>"{money.text(estate.value)}, under the rules of {estate.code.title}"</p>
        </hgroup>
        <TreeFigure estate={estate} report={@settled}/>
      </div>
      if @settled is some(found) {
        <div class="statement paper">
          <ShareTable report={found}/>
          if found.has_held() or found.has_open_list() { <HeldBack report={found}/> }
          <Unpaid report={found}/>
          <OtherCodes report={found}/>
        </div>
      }
    </div>
    <aside><Answers estate={estate}/><CodePanel code={estate.code}/></aside>
  </main>
}
