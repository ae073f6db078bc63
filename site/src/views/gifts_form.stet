// Asks what each descendant has already been given.
import ../rules/estate { Estate }
import ../rules/family { Id }
import ../rules/interview
import ../rules/money { Cents }
import ../rules/naming
import ../session
import ../words/kinship

data Row { key id: Id, typed: Text }

fn first_rows(estate: Estate) -> List<Row> {
  interview.gift_candidates(estate).map(id => {
    if session.revising is none and session.unfinished.gifts.get(id) is some(typed) {
      return Row { id, typed }
    }

    gift = estate.family.people[id].gift else 0
    Row { id, typed: if gift == 0 { "" } else { money.text(gift) } }
  })
}

fn Row.gift(self) -> Cents? {
  if @typed.is_blank() { 0 } else { money.parse(@typed) }
}

// The children go beside the buttons.
pub view GiftsForm(estate: Estate, children: view()) {
  var rows = first_rows(estate)
  var has_tried = false
  var has_tried_continue = false

  live names = naming.names(estate)
  live is_blank = @rows.all(row => row.typed.is_blank())
  live new_rows = @rows.filter(row => estate.family.people[row.id].gift is none)
  live skips_the_new =
    0 < @new_rows.size < @rows.size and @new_rows.all(row => row.typed.is_blank())
  live keeps_gifts =
    session.revising is none and @rows.any(row => (estate.family.people[row.id].gift else 0) > 0)

  // A form with nothing new in it is no answer, since a stray Enter can send one unread.
  fn submit() {
    @has_tried = true
    @has_tried_continue = true
    if @skips_the_new { return Window.focus("gift-{@new_rows[0].id}") }
    if @is_blank { return Window.focus("gift-{@rows[0].id}") }

    record_boxes()
  }

  fn submit_no_others() {
    @has_tried = true
    @has_tried_continue = false
    record_boxes()
  }

  fn record_boxes() {
    var gifts = List<(Id, Cents)>()
    for row in @rows {
      gift = row.gift() else return Window.focus("gift-{row.id}")
      gifts.push((row.id, gift))
    }

    session.set_gifts(gifts)
  }

  <form on.submit={submit()}>
    <hgroup>
      <h2>"Did {naming.deceased(estate)} give anyone an advance?"</h2>
      <p>
        "A large gift, such as the deposit on a house, counts toward a share. Leave a box empty for anyone who had none."
      </p>
    </hgroup>
    for at, row in @rows {
      name = @names[row.id]
      <label class="gift">
        <span>{name}<small>{kinship.relation(estate.family, row.id)}</small></span>
        <input
          id="gift-{row.id}"
          aria-label="Gift to {name}"
          inputmode="decimal"
          placeholder="$0"
          autocomplete="off"
          autofocus={at == 0}
          aria-invalid={@has_tried and row.gift() is none}
          value={edit @rows[at].typed}
          on.input={session.draft_gift(row.id, value)}
        />
      </label>
    }
    if @has_tried_continue and @skips_the_new {
      unasked = kinship.joined(@new_rows.map(row => @names[row.id]))
      button = if @keeps_gifts { `"No other gifts"` } else { `"No gifts" if nobody listed had one` }
      <p class="problem" role="alert">
        "Nothing is recorded yet for {unasked}. Write a gift there, even 0, or press {button}."
      </p>
    } else if @has_tried_continue and @is_blank {
      <p class="problem" role="alert">`Write a gift, or press "No gifts".`</p>
    } else if @has_tried and @rows.any(row => row.gift() is none) {
      <p class="problem" role="alert">"Write each gift as an amount, such as 40,000 or 950.25."</p>
    }
    <footer>
      children()
      if @keeps_gifts {
        <button type="button" on.click={submit_no_others()}>"No other gifts"</button>
      } else {
        <button type="button" on.click={session.set_gifts(@rows.map(row => (row.id, 0)))}>
          "No gifts"
        </button>
      }
      <button class="primary">"Continue"</button>
    </footer>
  </form>
}
