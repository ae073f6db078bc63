// The first screen.
import ../session
import ./details_form { DetailsForm }

pub view Welcome() {
  <main class="welcome">
    <section class="opening">
      <h1>"Someone has died without a will. Who inherits?"</h1>
      <p class="lead">
        "Answer a few questions about the family, and only the ones that matter. You'll get each heir's exact share, and the reason for it."
      </p>
      <DetailsForm given={none} submit_label="Begin the interview" on.done={session.open(value)}/>
    </section>
  </main>
}
