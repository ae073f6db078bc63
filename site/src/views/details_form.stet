// Asks who died, what they left and which code applies.
import unicode
import ../rules/codes { Code }
import ../rules/estate { Estate, Value }
import ../rules/money
import ../words/code_words

// `given` is the estate to correct, or none for a new one. The children go beside the button.
pub view DetailsForm(given: Estate?, submit_label: Str, on.done: Estate, children: view()) {
  var name = given?.deceased else ""
  var amount = given.map(estate => money.text(estate.value)) else ""
  var code = given?.code else Code.aldermoor
  var has_tried = false

  live deceased = unicode.trim(@name)
  live worth = Value.of(money.parse(@amount) else 0)
  live lacks_name = @has_tried and @deceased.is_empty()
  live lacks_value = @has_tried and @worth is none

  // The code can also be changed from outside this form, and saving mustn't change it back.
  task follow_code {
    restart on given?.code

    @code = given?.code else return
  }

  fn submit() {
    @has_tried = true
    if @deceased.is_empty() { return Window.focus("deceased") }

    value = @worth else return Window.focus("value")
    earlier = given else return on.done(Estate { deceased: @deceased, value, code: @code })
    on.done(Estate { ..earlier, deceased: @deceased, value, code: @code })
  }

  <form class="details" on.submit={submit()}>
    <div class="fields">
      <label>
        "Who has died?"
        <input
          id="deceased"
          autocomplete="off"
          autofocus={given is not none}
          aria-invalid={@lacks_name}
          value={edit @name}
        />
      </label>
      <label>
        "What is the estate worth?"
        <input
          id="value"
          inputmode="decimal"
          autocomplete="off"
          placeholder="$, after debts"
          aria-invalid={@lacks_value}
          value={edit @amount}
        />
      </label>
    </div>
    if @lacks_name {
      <p class="problem" role="alert">"Give the name of the person who died."</p>
    } else if @lacks_value {
      <p class="problem" role="alert">
        "Give an amount from $0.01 to under a trillion, such as 480,000 or 9,250.50."
      </p>
    }
    <fieldset class="codes">
      <legend>"Whose rules apply?"</legend>
      for choice in Code.all {
        <label class="code">
          <input
            type="radio"
            name="code"
            aria-label={choice.title}
            checked={@code == choice}
            on.change={@code = choice}
          />
          <span><strong>{choice.title}</strong><small>{code_words.summary(choice)}</small></span>
        </label>
      }
    </fieldset>
    <footer>children()<button class="primary">{submit_label}</button></footer>
  </form>
}
