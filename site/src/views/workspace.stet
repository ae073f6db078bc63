// An open estate.
import ../rules/estate { Estate }
import ../rules/money
import ./code_panel { CodePanel }

pub view Workspace(estate: Estate) {
  <main class="workspace">
    <div class="sheet">
      <hgroup>
        <h1>"The estate of {estate.deceased}"</h1>
        <p>"{money.text(estate.value)}, under the rules of {estate.code.title}"</p>
      </hgroup>
    </div>
    <aside><CodePanel code={estate.code}/></aside>
  </main>
}
