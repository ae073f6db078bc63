import icons { Icon }
import ./session
import ./views/welcome { Welcome }
import ./views/workspace { Workspace }

view Page() {
  <div class="page">
    <header class="masthead">
      <span class="wordmark"><Icon name={icons.scale}/>"Who Inherits Without a Will"</span>
    </header>
    if session.open_estate is some(estate) { <Workspace estate={estate}/> } else { <Welcome/> }
    <footer class="colophon">
      "All four sets of rules are invented, so this isn't legal advice. What you enter stays in this browser."
    </footer>
  </div>
}
