// The code that applies, in full, with a way to try another.
import ../rules/codes { Code }
import ../session
import ../words/code_words

pub view CodePanel(code: Code) {
  <section class="code-panel">
    <header>
      <h2 class="overline">"The rules"</h2>
      <select aria-label="Rules that apply" value={code} on.change={session.set_code(value)}>
        for choice in Code.all { <option value={choice.name}>{choice.title}</option> }
      </select>
      <p class="print-only">{code.title}</p>
    </header>
    <dl>
      for article in code_words.articles(code) key article.title {
        <dt>{article.title}</dt>
        <dd>{article.text}</dd>
      }
    </dl>
  </section>
}
