// Saying that it isn't known who else there is.
import test_tabs { css, open_tab, role }
import ./rules/estate { Estate }
import ./rules/family { Group }
import ./rules/helpers { list }
import ./ruler { Ruler }
import ./visitor {
  NoRuler, answers, begin, cards, name_them, problems, question, resume, saved_estate, shares,
}

with test_tabs, Ruler = NoRuler {}

test "only a question about children or siblings can be left open" {
  tab = begin("900", "Brackwater")
  for (answer, can_be_open) in [
    ("Not married", false),
    ("No children", true),
    ("Both died earlier", false),
    ("No brothers or sisters", true),
  ] {
    expect tab.is_visible("Don't know") == can_be_open
    expect tab.is_visible("There may be others") == can_be_open
    tab.click(answer)
  }
}

test "an open list shows in the answers and the tree, and can be changed, undone and saved" {
  tab = begin("900", "Corrow")
  tab.click("Not married")
  name_them(tab, "child", "Ann, Ben+ ...")
  tab.click("Don't know")
  open: List<Text> = ["Ann, Ben (died earlier), and there may be others", "Don't know"]
  expect answers(tab)[2..] == open
  expect cards(tab)[3..5] == [
    "Ben's children | not traced | Any number, or none",
    "Pat's children | others not traced | Any number, or none",
  ]

  tab.click("Change Children")
  expect tab.is_checked("There may be others") and not tab.is_visible(role(:button, "Don't know"))
  tab.click("There may be others")
  tab.click("Continue")
  tab.click("Change Ben's children")
  expect tab.is_checked("There may be others")
  tab.click("There may be others")
  tab.click("No children")
  expect answers(tab)[2..] == ["Ann, Ben (died earlier)", "None"]
  expect cards(tab)[1..] == ["Ann | Child | All | $900.00", "Ben | Child | Died earlier"]

  tab.click("Undo")
  tab.click("Undo")
  tab.reload()
  expect answers(tab)[2..] == open
}

test "the tick only answers for a row with no name if no row has one" {
  tab = begin("900", "Corrow")
  tab.click("Not married")
  tab.click("Continue")
  expect problems(tab).size == 1
  tab.click("There may be others")
  expect problems(tab) == []

  tab.click("Add a child")
  tab.type("Name of child 2", "Ben")
  tab.click("Continue")
  expect question(tab) == "Did Pat have children?" and problems(tab).size == 1
}

test "while there may be others, Continue with no name means Don't know" {
  (nobody, expected) = each(
    ("No children", "Sam 1/3 $30,000.00, Held back 2/3 $60,000.00"),
    ("No brothers or sisters", "Sam 1/2 $45,000.00, Held back 1/2 $45,000.00"),
  )

  tab = begin("90,000", "Brackwater")
  name_them(tab, "spouse", "Sam")
  if nobody != "No children" {
    tab.click("No children")
    tab.click("Both died earlier")
  }

  tab.click("There may be others")
  expect not tab.is_visible(nobody)
  tab.click("There may be others")
  expect tab.is_visible(nobody)
  tab.click("There may be others")
  tab.click("Continue")
  expect answers(tab).last() == "Don't know"

  if nobody == "No children" {
    tab.click("Both died earlier")
    tab.click("No brothers or sisters")
  }

  expect shares(tab).join(", ") == expected
}

type Rows = no_row | blank | two_blank | named | named_and_blank

test "no button closes a list while its box is ticked" {
  set_time_limit(120s)

  // The lists are in the interview's order, and those before the one that's tried are answered.
  lists: List<(Group, Text, Text)> = [
    (:children, "Children", "Ann+"),
    (:children_of(1), "Ann's children", ""),
    (:siblings, "Siblings", ""),
  ]

  (at, is_changing) = (each(0..3), each(false, true))
  (group, title, _) = lists[at]
  var estate = Estate { deceased: "Pat", value: 900_00, code: :brackwater }
  list(edit estate.family, :spouse, "Sam")
  list(edit estate.family, :parents, "")
  for (earlier, _, names) in lists[..if is_changing { at + 1 } else { at }] {
    list(edit estate.family, earlier, names)
  }

  tab = resume(estate)
  if is_changing { tab.click("Change {title}") }
  member = if group == :siblings { "sibling" } else { "child" }
  rows = Rows.all[each(0..5)]
  tab.type("Name of {member} 1", if rows is :named | :named_and_blank { "Zoe" } else { " " })
  if rows == :no_row { tab.click("Remove {member} 1") }
  if rows is :two_blank | :named_and_blank { tab.click("Add a {member}") }
  tab.click("There may be others")

  buttons = css(".question footer button")
  label = tab.texts(buttons)[each(0..tab.count(buttons))]
  tab.click(label)

  // A blank row beside a name may stand for an heir, so that's refused.
  if label == "Cancel" or rows == :named_and_blank {
    expect saved_estate(tab) == estate
  } else {
    expect saved_estate(tab).family.open_list(group) is not none
  }
}

test "the tick waits with the rest of a half-written answer" {
  tab = begin("900", "Corrow")
  tab.click("Not married")
  tab.click("There may be others")
  tab.click("Change Spouse")
  tab.click("Cancel")
  expect tab.is_checked("There may be others")
}

test "a save from before there were open lists has them all closed" {
  tab = open_tab("/")
  tab.store(
    :local,
    "desk",
    `{"open":{"deceased":"Pat","value":100,"code":"corrow","family":{"people":[{"name":"Ann","fate":"living","group":"children"}],"listed":["spouse","children"]}}}`,
  )
  expect answers(tab)[2] == "Ann" and cards(tab)[1..] == ["Ann | Child | All | $1.00"]
}
