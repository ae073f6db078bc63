import widgets/toasts
import ./ruler { PageRuler, Ruler }
import ./session
import ./views/masthead { Masthead }
import ./views/welcome { Welcome }
import ./views/workspace { Workspace }

with Ruler = PageRuler {}

view Page() {
  <div class="page">
    <Masthead/>
    if session.open_estate is some(estate) { <Workspace estate={estate}/> } else { <Welcome/> }
    <footer class="colophon">
      "All four sets of rules are invented, so this isn't legal advice. What you enter stays in this browser."
    </footer>
    <toasts.ToastList/>
  </div>
}
