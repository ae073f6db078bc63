// An open estate.
import extra/zoomable { Zoomable }
import ../rules/estate { Estate }
import ../rules/family { Group }
import ../rules/money
import ../session
import ./code_panel { CodePanel }
import ./family_tree { FamilyTree }
import ./interview_card { Answers, InterviewCard }

pub view Workspace(estate: Estate) {
  live asking: Group? = if session.topic is some(:question(:who(group))) { group } else { none }

  <main class="workspace">
    if session.topic is some(topic) {
      <div class="asking">
        <InterviewCard key={(session.edition, topic)} estate={estate} topic={topic}/>
      </div>
    }
    <div class="sheet">
      <hgroup>
        <h1>"The estate of {estate.deceased}"</h1>
        <p>"{money.text(estate.value)}, under the rules of {estate.code.title}"</p>
      </hgroup>
      <figure class="paper">
        <Zoomable label="Zoom in on the tree">
          <FamilyTree estate={estate} asking={@asking}/>
        </Zoomable>
      </figure>
    </div>
    <aside><Answers estate={estate}/><CodePanel code={estate.code}/></aside>
  </main>
}
