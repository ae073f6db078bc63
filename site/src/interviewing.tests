// The interview, as a visitor meets it.
import test_tabs { css, open_tab }
import ./rules/codes { Code }
import ./rules/estate { Estate }
import ./rules/families { Relative, answer, grow }
import ./rules/interview
import ./ruler { Ruler }
import ./visitor { NoRuler, answers, begin, name_them, problems, question, save }

with test_tabs, Ruler = NoRuler {}

test "it goes down the branch of a child who died earlier, and then asks about gifts" {
  tab = begin("480,000", "Aldermoor")
  expect question(tab) == "Was Pat married?"
  name_them(tab, "spouse", "Sam")
  expect question(tab) == "Did Pat have children?"
  name_them(tab, "child", "Ann, Ben+")
  expect question(tab) == "Did Ben have children?" and tab.is_visible("Question 3")
  expect tab.is_focused("Name of child 1") and tab.value("Name of child 1") == ""
  name_them(tab, "child", "Cat?, Dan")
  tab.click("No children")
  expect question(tab) == "Did Pat give anyone an advance?"
  tab.type("Gift to Ann", "40,000")
  tab.click("Continue")

  expect question(tab) == ""
  expect answers(tab) == [
    "Pat, $480,000.00",
    "Sam",
    "Ann, Ben (died earlier)",
    "Cat (unknown), Dan",
    "None",
    "$40,000 to Ann",
  ]
  expect tab.is_visible("Parents and siblings weren't asked about, since a descendant is living.")
}

test "it turns to parents when there's no descendant, and to siblings when there's no parent" {
  tab = begin("1000", "Corrow")
  tab.click("Not married")
  tab.click("No children")
  expect question(tab) == "Who were Pat's parents?"
  name_them(tab, "parent", "Mum, Dad+")
  expect tab.is_visible("Siblings weren't asked about, since a parent is living.")

  tab.click("Change Parents")
  expect not tab.is_visible("Add a parent")
  tab.click("Died earlier: parent 1")
  tab.click("Continue")
  expect question(tab) == "Did Pat have brothers or sisters?"
}

test "it says when the spouse is why it stopped" {
  tab = begin("100,000", "Aldermoor")
  name_them(tab, "spouse", "Sam")
  expect tab.is_visible(
    "Nobody else was asked about, since the spouse's first portion is the whole estate."
  )

  tab.type("Rules that apply", "Corrow")
  tab.click("No children")
  tab.click("Both died earlier")
  expect tab.is_visible("Siblings weren't asked about, since the spouse comes before them.")

  tab.click("Change Estate")
  tab.type("What is the estate worth?", "200,000")
  tab.click("Aldermoor")
  tab.click("Save")
  expect tab.is_visible(
    "Parents and siblings weren't asked about, since the spouse comes before them."
  )
}

test "the form has room for one spouse, who can be replaced by another" {
  tab = begin("1000", "Corrow")
  expect not tab.is_visible("Add a spouse")
  name_them(tab, "spouse", "Sam+")
  tab.click("Change Spouse")
  tab.click("Remove spouse 1")
  tab.click("Add a spouse")
  expect not tab.is_visible("Add a spouse")
  name_them(tab, "spouse", "Tess")
  tab.reload()
  expect answers(tab) == ["Pat, $1,000.00", "Tess"]
}

test "a row with no name stops the answer, until it's removed" {
  tab = begin("1000", "Corrow")
  tab.click("Not married")
  tab.click("Add a child")
  tab.type("Name of child 2", " Ben ")
  tab.click("Continue")
  expect problems(tab) == ["Give each person a name, or remove the empty row."]
  expect tab.is_focused("Name of child 1")

  tab.click("Remove child 1")
  tab.click("Continue")
  expect answers(tab)[2] == "Ben"
}

test "no question is answered by an Enter with nothing written" (
  relatives: [Relative; 6],
  code: Code,
) {
  set_time_limit(120s)
  truth = grow(relatives)
  var estate = Estate { deceased: "Pat", value: 900_000_00, code }
  tab = open_tab("/")
  while interview.next_question(estate) is some(next) {
    save(tab, estate)
    (asked, saved) = (question(tab), tab.stored(:local, "desk"))
    tab.press_in(css(".question input[autofocus]"), "enter")
    expect question(tab) == asked and problems(tab).size == 1
    expect tab.stored(:local, "desk") == saved
    answer(edit estate, next, truth)
  }

  tab.close()
}

test "a double click answers just one question" {
  tab = begin("1000", "Corrow")
  tab.click("Not married")
  name_them(tab, "child", "Ann+, Ben+")
  tab.double_click("No children")
  expect question(tab) == "Did Ben have children?"
}

test "a change that's canceled leaves the answer as it was" {
  tab = begin("1000", "Brackwater")
  name_them(tab, "spouse", "Sam")
  tab.click("Change Spouse")
  tab.type("Name of spouse 1", "Max")
  tab.click("Cancel")
  expect answers(tab)[1] == "Sam" and question(tab) == "Did Pat have children?"
}

test "a half-written answer outlasts a change of code" {
  tab = begin("1000", "Brackwater")
  tab.type("Name of spouse 1", "Sam")
  tab.type("Rules that apply", "Corrow")
  expect tab.value("Name of spouse 1") == "Sam"
}

test "a change is dropped when the new code doesn't ask that question" {
  tab = begin("1000", "Brackwater")
  tab.click("Not married")
  name_them(tab, "child", "Ann, Ben")
  tab.click("No gifts")
  tab.click("Change Earlier gifts")
  expect question(tab) == "Did Pat give anyone an advance?"
  tab.type("Rules that apply", "Corrow")
  expect question(tab) == ""
}

test "correcting the estate keeps a code that was chosen meanwhile" {
  tab = begin("1000", "Brackwater")
  tab.click("Change Estate")
  tab.type("Who has died?", "Patricia")
  tab.type("Rules that apply", "Corrow")
  tab.click("Save")
  expect tab.texts(css(".sheet hgroup > *"))
    == ["The estate of Patricia", "$1,000.00, under the rules of Corrow"]
}

test "a form about someone whom another tab has removed is closed" {
  tab = begin("1000", "Corrow")
  tab.click("Not married")
  name_them(tab, "child", "Ann+, Ben")
  name_them(tab, "child", "Cat")
  tab.click("Change Ann's children")

  other = open_tab("/")
  other.click("Change Children")
  other.click("Remove child 1")
  other.click("Continue")
  expect question(tab) == "" and answers(tab) == ["Pat, $1,000.00", "None", "Ben"]
}
