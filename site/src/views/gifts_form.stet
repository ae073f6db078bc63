// Asks what each descendant has already been given.
import ../gift_boxes { Button, GiftBox }
import ../rules/estate { Estate }
import ../rules/interview
import ../rules/money
import ../rules/naming
import ../session
import ../words/kinship
import ../words/question_words

fn first_boxes(estate: Estate) -> List<GiftBox> {
  interview.gift_candidates(estate).map(id => {
    recorded = estate.family.people[id].gift
    if session.revising is none and session.unfinished.gifts.get(id) is some(typed) {
      return GiftBox { id, recorded, typed }
    }

    gift = recorded else 0
    GiftBox { id, recorded, typed: if gift == 0 { "" } else { money.text(gift) } }
  })
}

// The children go beside the buttons.
pub view GiftsForm(estate: Estate, children: view()) {
  var boxes = first_boxes(estate)
  var last_pressed: Button? = none

  live names = naming.names(estate)
  live for_none = gift_boxes.button_for_none(@boxes, session.revising is not none)

  // A message stays for as long as the last press would be refused again.
  live answer = @last_pressed.map(button => gift_boxes.answer(button, @boxes))

  fn press(button: Button) {
    @last_pressed = button
    match gift_boxes.answer(button, @boxes) {
      :record(gifts) => session.set_gifts(gifts)
      :refuse(refusal) => Window.focus("gift-{refusal.ids[0]}")
    }
  }

  <form on.submit={press(:go_on)}>
    <hgroup>
      <h2>"Did {naming.deceased(estate)} give anyone an advance?"</h2>
      <p>
        "A large gift, such as the deposit on a house, counts toward a share. Leave a box empty for anyone who had none."
      </p>
    </hgroup>
    for at, box in @boxes {
      name = @names[box.id]
      <label class="gift">
        <span>{name}<small>{kinship.relation(estate.family, box.id)}</small></span>
        <input
          id="gift-{box.id}"
          aria-label="Gift to {name}"
          inputmode="decimal"
          placeholder="$0"
          autocomplete="off"
          autofocus={at == 0}
          aria-invalid={@last_pressed is not none and box.gift() is none}
          value={edit @boxes[at].typed}
          on.input={session.draft_gift(box.id, value)}
        />
      </label>
    }
    if @answer is some(:refuse(refusal)) {
      <p class="problem" role="alert">{question_words.for_refusal(refusal, @names, @for_none)}</p>
    }
    <footer>
      children()
      <button type="button" on.click={press(@for_none)}>{@for_none.label}</button>
      <button class="primary">{Button.go_on.label}</button>
    </footer>
  </form>
}
