// An open estate.
import ../rules/estate { Estate }
import ../rules/money
import ../session
import ./code_panel { CodePanel }
import ./interview_card { Answers, InterviewCard }

pub view Workspace(estate: Estate) {
  <main class="workspace">
    if session.topic is some(topic) {
      <div class="asking">
        <InterviewCard key={(session.edition, topic)} estate={estate} topic={topic}/>
      </div>
    }
    <div class="sheet">
      <hgroup>
        <h1>"The estate of {estate.deceased}"</h1>
        <p>"{money.text(estate.value)}, under the rules of {estate.code.title}"</p>
      </hgroup>
    </div>
    <aside><Answers estate={estate}/><CodePanel code={estate.code}/></aside>
  </main>
}
