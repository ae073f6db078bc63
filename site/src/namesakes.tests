// Relatives often share a name, and the page still has to say which of them it means.
import test_tabs { css }
import ./rules/codes { Code }
import ./rules/estate { Estate }
import ./rules/families { Relative, grow, interviewed }
import ./rules/interview
import ./ruler { Ruler }
import ./visitor { NoRuler, begin, name_them, question, resume }
import ./words/question_words

with test_tabs, Ruler = NoRuler {}

test "two missing cousins called John are told apart" {
  tab = begin("900", "Dunhollow")
  tab.click("Not married")
  name_them(tab, "child", "Ann+, Ben+")
  name_them(tab, "child", "John?, Eve")
  tab.click("No children")
  name_them(tab, "child", "John?, Fay")
  expect question(tab) == "Did John (Ben's child) have children?"
  tab.click("No children")

  expect tab.texts(css(".releases li:nth-child(2) > *")) == [
    "If John (Ann's child) is living, and John (Ben's child) died earlier",
    "John (Ann's child) +$225.00",
    "Fay +$225.00",
  ]

  tab.click("John (Ben's child) died earlier")
  expect tab.texts(css(".shares :is(.who strong, .amount)"))
    == ["Eve", "$225.00", "Fay", "$450.00", "Held back", "$225.00"]
}

test "a child is told from the parent whom they were named for" {
  tab = begin("900", "Dunhollow")
  tab.click("Not married")
  name_them(tab, "child", "Pat+")
  expect question(tab) == "Did Pat (child) have children?"
}

// Each line of the statement, and of each question.
fn everything_said(estate: Estate) -> List<Text> {
  tab = resume(estate)
  var said = tab.texts(css("h2, h3, p, dt, dd, strong, .name, .news > span"))
  if tab.is_visible("Change Earlier gifts") {
    tab.click("Change Earlier gifts")
    said += tab.texts(css(".gift > span"))
  }

  tab.close()
  said + interview.groups_in_play(estate).flat_map(group => {
    wording = question_words.for_group(estate, group)
    [wording.heading, wording.reason].list()
  })
}

test "whatever reads differently when names differ still does when everyone has the same name" (
  relatives: [Relative; 7],
  code: Code,
) {
  estate = interviewed(grow(relatives), code, :large)
  var namesakes = copy estate
  for group in interview.groups_in_play(estate) {
    var entries = estate.family.entries(group)
    for edit entry in entries { entry.name = estate.deceased }
    namesakes.family.list(group, entries)
  }

  (plain, alike) = (everything_said(estate), everything_said(namesakes))
  expect alike.size == plain.size
  for at, line in alike {
    first = alike.find(line) else panic("it's in the list")
    expect plain[at] == plain[first]
  }
}
