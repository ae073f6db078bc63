// The question that's being asked, and the answers so far.
import ../rules/estate { Estate }
import ../rules/interview
import ../rules/money
import ../rules/naming
import ../session { Topic }
import ../words/question_words
import ./details_form { DetailsForm }
import ./gifts_form { GiftsForm }
import ./group_form { GroupForm }

pub view InterviewCard(estate: Estate, topic: Topic) {
  live answered =
    interview.questions(estate).count(question => interview.is_answered(estate, question))

  <section class="question paper" aria-label="Interview">
    <p class="overline">
      if session.revising is none { "Question {@answered + 1}" } else { "Changing an answer" }
    </p>
    match topic {
      :details => <DetailsForm
        given={copy estate}
        submit_label="Save"
        on.done={session.update(value)}
      >
        <Cancel/>
      </DetailsForm>
      :question(:who(group)) => <GroupForm estate={estate} group={group}><Cancel/></GroupForm>
      :question(:gifts) => <GiftsForm estate={estate}><Cancel/></GiftsForm>
    }
  </section>
}

view Cancel() {
  if session.revising is not none {
    <button type="button" class="ghost" on.click={session.revise(none)}>"Cancel"</button>
  }
}

pub view Answers(estate: Estate) {
  <section class="answers">
    <h2 class="overline">"Your answers"</h2>
    <ol>
      <Answer title="Estate" topic={:details}>
        "{naming.deceased(estate)}, {money.text(estate.value)}"
      </Answer>
      for at, question in interview.questions(estate) key at {
        if not interview.is_answered(estate, question) { continue }
        <Answer title={question_words.title(estate, question)} topic={:question(question)}>
          {question_words.answer(estate, question)}
        </Answer>
      }
    </ol>
    if session.next_question is none and question_words.left_out(estate) is some(note) {
      <p class="left-out">{note}</p>
    }
  </section>
}

view Answer(title: Str, topic: Topic, children: view()) {
  <li class.current={session.revising == topic}>
    <div><strong>{title}</strong><p>children()</p></div>
    <button
      class="ghost small screen-only"
      aria-label="Change {title}"
      on.click={session.revise(topic)}
    >
      "Change"
    </button>
  </li>
}
