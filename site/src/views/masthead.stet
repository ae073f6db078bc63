// The bar along the top.
import icons { Icon }
import widgets/toasts
import ../rules/naming
import ../session

action start_again() {
  overlap if running

  closed = copy (session.open_estate else return)
  session.close()
  if await toasts.show_with_button(
    "The estate of {naming.deceased(closed)} was closed.",
    "Reopen",
  ) {
    session.open(closed)
  }
}

pub view Masthead() {
  <header class="masthead">
    <span class="wordmark"><Icon name={icons.scale}/>"Who Inherits Without a Will"</span>
    <div class="tools screen-only">
      if session.can_undo or session.can_redo {
        <button class="ghost" disabled={not session.can_undo} on.click={session.undo()}>
          <Icon name={icons.undo_2}/>"Undo"
        </button>
        <button class="ghost" disabled={not session.can_redo} on.click={session.redo()}>
          <Icon name={icons.redo_2}/>"Redo"
        </button>
      }
      if session.standing is :settled(_) {
        <button class="ghost" on.click={Window.print()}><Icon name={icons.printer}/>"Print"</button>
      }
      if session.open_estate is not none { <button on.click={start_again()}>"New estate"</button> }
    </div>
  </header>
}
