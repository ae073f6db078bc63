// Names that read from right to left. Where they're drawn is checked by test/name_order.mjs.
import test_tabs { BrowserTab, css }
import ./rules/codes { Code }
import ./rules/estate { Estate }
import ./rules/families { interviewed }
import ./rules/interview
import ./rules/open_lists { Sketch }
import ./ruler { Ruler }
import ./visitor { NoRuler, resume }

with test_tabs, Ruler = NoRuler {}

// Each of these is a whole name.
const letters: List<Text> = ["א", "ב", "ג", "ד", "ה", "ע", "س", "ص", "ق"]

// Unicode's isolates keep what's between them from changing the order of anything else.
fn expect_names_apart(tab: BrowserTab) {
  var rest = tab.screen()
  for name in letters { rest = rest.replace("\u{2068}{name}\u{2069}", "") }
  expect letters.filter(name => rest.contains(name)) == []
}

test "every name is set apart from the words around it, in every part of the page" (
  sketch: Sketch,
  code: Code,
  has_namesakes: Bool,
  pick: u8,
) {
  set_time_limit(120s)
  var estate = Estate { ..interviewed(sketch.truth(), code, :large), deceased: letters[8] }
  for group in interview.groups_in_play(estate) {
    var entries = estate.family.entries(group)
    for edit entry in entries {
      entry.name = letters[(entry.id else 0) % if has_namesakes { 2 } else { 9 }]
    }

    estate.family.list(group, entries)
  }

  tab = resume(estate)
  expect tab.screen().contains(estate.deceased)
  expect_names_apart(tab)

  cards = tab.texts(css(".kin[role=button]"))
  if not cards.is_empty() {
    at = Int(pick) % cards.size + 1
    tab.press_in(css(":nth-child({at} of .kin[role=button])"), "enter")
    expect tab.count(css(".person-panel")) == 1
    expect_names_apart(tab)
  }

  for at in 1..=tab.count(css(".answers li")) {
    tab.press_in(css(".answers li:nth-child({at}) button"), "enter")
    expect_names_apart(tab)
  }

  tab.click("New estate")
  expect tab.is_visible("Reopen")
  expect_names_apart(tab)
  tab.close()
}
