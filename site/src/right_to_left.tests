// Names that read from right to left. Where they're drawn is checked by test/name_order.mjs.
import test_tabs { BrowserTab, css, open_tab }
import ./rules/codes { Code }
import ./rules/direction
import ./rules/estate { Estate }
import ./rules/families { Sketch, interviewed }
import ./rules/helpers { completed, estate_of, give }
import ./rules/interview
import ./ruler { Ruler }
import ./visitor { NoRuler, name_them, resume, saved_estate }

with test_tabs, Ruler = NoRuler {}

// Each of these is a whole name.
const letters: List<Text> = ["א", "ב", "ג", "ד", "ה", "ע", "س", "ص", "ق"]

// Unicode's isolates keep what's between them from changing the order of anything else. A field
// has nothing else in it, and has to have the name as it was typed.
fn expect_names_apart(tab: BrowserTab) {
  var rest = tab.screen()
  for name in letters {
    rest = rest.replace("\u{2068}{name}\u{2069}", "").replace(": \"{name}\">", "")
  }

  expect letters.filter(name => rest.contains(name)) == []
}

test "every name is set apart from the words around it, in every part of the page" (
  sketch: Sketch,
  code: Code,
  has_namesakes: Bool,
  pick: u8,
) {
  set_time_limit(120s)
  var estate = Estate { ..interviewed(sketch.truth(), code, :large), deceased: letters[8] }
  for group in interview.groups_in_play(estate) {
    var entries = estate.family.entries(group)
    for edit entry in entries {
      entry.name = letters[(entry.id else 0) % if has_namesakes { 2 } else { 9 }]
    }

    estate.family.list(group, entries)
  }

  tab = resume(estate)
  expect tab.screen().contains(estate.deceased)
  expect_names_apart(tab)

  cards = tab.texts(css(".kin[role=button]"))
  if not cards.is_empty() {
    at = Int(pick) % cards.size + 1
    tab.press_in(css(":nth-child({at} of .kin[role=button])"), "enter")
    expect tab.count(css(".person-panel")) == 1
    expect_names_apart(tab)
  }

  for at in 1..=tab.count(css(".answers li")) {
    tab.press_in(css(".answers li:nth-child({at}) button"), "enter")
    expect_names_apart(tab)
  }

  tab.click("New estate")
  expect tab.is_visible("Reopen")
  expect_names_apart(tab)
  tab.close()
}

test "a name is saved, and offered for correction, just as it was typed" {
  (deceased, child) = ("سارة", each("علي", "דן\u{2069}"))
  tab = open_tab("/")
  tab.type("Who has died?", deceased)
  tab.type("What is the estate worth?", "900")
  tab.click("Begin the interview")
  tab.click("Not married")
  name_them(tab, "child", child)

  tab.click("Change Estate")
  expect tab.value("Who has died?") == deceased
  tab.click("Save")
  tab.click("Change Children")
  expect tab.value("Name of child 1") == child
  tab.click("Continue")
  saved = saved_estate(tab)
  expect saved.deceased == deceased and saved.family.people[0].name == child
}

test "the advice about gifts sets its names apart" {
  var estate = estate_of(900, :brackwater, children: "א, ב, ג")
  give(edit estate, "א", 70_00)
  tab = resume(estate)
  tab.click("Continue")
  expect tab.count(css(".problem")) == 1
  expect_names_apart(tab)
}

test "a name sorts by its letters, and is drawn no smaller for being set apart" {
  tab = resume(completed(estate_of(900, :corrow, children: "Zoe, אבגדהוזח, Bo-בו, Al")))
  tab.click("Heir")
  expect tab.texts(css(".shares .who strong")).map(direction.without_isolates)
    == ["Al", "Bo-בו", "Zoe", "אבגדהוזח"]
  expect tab.attribute(css(".name", showing: "אבגדהוזח"), "font-size") == "16"
}
