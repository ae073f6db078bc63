// The statement while a list is open, and news of it.
import test_tabs { BrowserTab, css, wait }
import ./rules/helpers { completed, estate_of, give, list_children, missing }
import ./ruler { Ruler }
import ./visitor {
  NoRuler, answers, begin, cards, compared, name_them, question, resume, shares, shown_releases,
}

with test_tabs, Ruler = NoRuler {}

fn dashed_cards(tab: BrowserTab) -> List<Text> {
  cards(tab).filter(it => it.contains("not traced"))
}

test "a missing son's unknown children hold up only his share" {
  tab = begin("450,000", "Aldermoor")
  name_them(tab, "spouse", "Sam")
  name_them(tab, "child", "Ann, Jon?")
  tab.click("Don't know")
  tab.click("No gifts")
  if each(false, true) { tab.reload() }
  expect shares(tab) == ["Sam 2/3 $300,000.00", "Ann 1/6 $75,000.00", "Held back 1/6 $75,000.00"]
  expect shown_releases(tab) == [
    "If Jon is living Jon +$75,000.00",
    "If Jon died earlier, and there are no others among Jon's children Ann +$75,000.00",
    "If Jon died earlier, and others are found among Jon's children Stays held until they're named $75,000.00",
  ]
  expect dashed_cards(tab) == ["Jon's children | not traced | Any number, or none"]

  tab.click("Jon is living")
  expect shares(tab) == ["Sam 2/3 $300,000.00", "Ann 1/6 $75,000.00", "Jon 1/6 $75,000.00"]
  expect tab.count(css(".held-back")) == 0 and dashed_cards(tab) == []
}

test "in Corrow they hold up their cousin's too, until they're named" {
  tab = begin("300,000", "Corrow")
  tab.click("Not married")
  name_them(tab, "child", "Ann, Ben+, Jon?")
  name_them(tab, "child", "Eve")
  tab.click("Don't know")
  expect shares(tab) == ["Ann 1/3 $100,000.00", "Held back 2/3 $200,000.00"]
  expect cards(tab).has("Eve | Grandchild | Nothing yet")
  expect shown_releases(tab)[..2] == [
    "If Jon is living Jon +$100,000.00 Eve +$100,000.00",
    "If Jon died earlier, and there are no others among Jon's children Ann +$50,000.00 Eve +$150,000.00",
  ]

  // The two codes that count gifts have figures once they've heard that there were none.
  expect compared(tab)[1] == "Eve | not known | not known | nothing yet | $100,000.00"
  tab.click("Continue under Aldermoor")
  tab.click("No gifts")
  tab.type("Rules that apply", "Corrow")
  expect compared(tab)[1] == "Eve | $100,000.00 | $100,000.00 | nothing yet | $100,000.00"

  tab.click("Jon died earlier")
  tab.click("Name them: Jon's children")
  expect question(tab) == "Did Jon have children?" and tab.is_checked("There may be others")
  tab.click("There may be others")
  name_them(tab, "child", "Fay, Gus, Hal")
  expect shares(tab)
    == ["Ann 1/3 $100,000.00"] + ["Eve", "Fay", "Gus", "Hal"].map(name => "{name} 1/6 $50,000.00")
}

test "a gift counts against a branch that may have others in it, until there are none" {
  tab = begin("100,000", "Brackwater")
  tab.click("Not married")
  name_them(tab, "child", "Ann, Ben+")
  tab.click("Don't know")
  expect tab.count(css(".gift")) == 2 and tab.is_visible("Gift to Ben")
  tab.type("Gift to Ann", "20,000")
  tab.click("Continue")
  open: List<Text> = ["Ann 2/5 $40,000.00", "Held back 3/5 $60,000.00"]
  expect shares(tab) == open

  tab.click("There are no others: Ben's children")
  expect shares(tab) == ["Ann All $100,000.00"] and answers(tab)[3] == "None"
  expect tab.texts(css(".passed-over dt")) == ["Ben"]
  tab.click("Undo")
  expect shares(tab) == open and answers(tab)[3] == "Don't know"
}

test "a spouse who counts as a child has a quarter, and the one known child nothing yet" {
  tab = begin("130,000", "Dunhollow")
  name_them(tab, "spouse", "Sam")
  name_them(tab, "child", "Ann ...")
  expect question(tab) == "" and cards(tab)[1] == "Ann | Child | Nothing yet"
  expect shares(tab) == ["Sam 11/26 $55,000.00", "Held back 15/26 $75,000.00"]
  expect shown_releases(tab)[0]
    == "If there are no others among Pat's children Sam +$25,000.00 Ann +$50,000.00"

  tab.click("Name them: Pat's children")
  expect tab.value("Name of child 1") == "Ann" and tab.is_checked("There may be others")
}

test "a parent has half while there may be siblings" {
  tab = begin("90,000", "Brackwater")
  tab.click("Not married")
  tab.click("No children")
  name_them(tab, "parent", "Mo")
  tab.click("Don't know")
  expect shares(tab) == ["Mo 1/2 $45,000.00", "Held back 1/2 $45,000.00"]
  expect shown_releases(tab)[0] == "If there are no others among Pat's siblings Mo +$45,000.00"
}

test "the state waits while there may be children" {
  tab = begin("90,000", "Brackwater")
  for answer in ["Not married", "Don't know", "Both died earlier", "No brothers or sisters"] {
    tab.click(answer)
    wait(1s)
  }

  expect shares(tab) == ["Held back All $90,000.00"]
  expect shown_releases(tab) == [
    "If there are no others among Pat's children The state +$90,000.00",
    "If others are found among Pat's children Stays held until they're named $90,000.00",
  ]
}

test "the odd cents are held while a list is open" {
  var estate = estate_of(100_000, :brackwater, children: "Ann, Ben+, Cy")
  list_children(edit estate.family, "Ben", "Eve ...")
  tab = resume(completed(estate))
  expect shares(tab) == ["Ann 1/3 $33,333.33", "Cy 1/3 $33,333.33", "Held back 1/3 $33,333.34"]
  expect cards(tab).has("Eve | Grandchild | Nothing yet")
  expect tab.texts(css(".tag")) == ["could get $33,333.33", "could inherit"]
  expect shown_releases(tab) == [
    "If there are no others among Ben's children Ann +$0.01 Eve +$33,333.33",
    "If others are found among Ben's children Stays held until they're named $33,333.34",
  ]
}

test "each open list counts as one of the ten unknowns" {
  count = each(5, 6)
  var estate = estate_of(120_000, :brackwater, children: "Ann {missing(count)}")
  for at in 1..=5 { list_children(edit estate.family, "U{at}", "...") }
  tab = resume(completed(estate))
  expect tab.count(css(".news")) == count + 5
  if count == 5 {
    expect shares(tab) == ["Ann 1/6 $20,000.00", "Held back 5/6 $100,000.00"]
    expect tab.is_visible("Show all 243 outcomes")
  } else {
    expect shares(tab) == ["Ann 1/7 $17,142.85", "Held back 6/7 $102,857.15"]
    expect shown_releases(tab) == []
    expect tab.has_text(css(".unlisted"), "There are 11 unknowns, counting 5 open lists,")
  }
}

test "a list that a gift leaves with nothing can still be closed" {
  (dollars, heading, released) = each(
    (90, "Nothing is held back", ""),
    (100, "$0.01 is held back", "Whatever the news Ann +$0.01"),
  )

  var estate = estate_of(dollars, :brackwater, children: "Ann, Ben+, Cy, Di")
  list_children(edit estate.family, "Ben", "...")
  give(edit estate, "Ben", 500_00)
  tab = resume(completed(estate))
  expect tab.texts(css(".held-back h2")) == [heading] and shown_releases(tab).join("") == released
  expect said_of(tab, "Ben's children")[1].ends_with("so only odd cents wait on them.")
  tab.click("There are no others: Ben's children")
  expect tab.count(css(".held-back")) == 0
}

fn said_of(tab: BrowserTab, list: Str) -> List<Text> {
  tab.click(css(".kin[aria-label^=\"{list}, \"]"))
  tab.texts(css(".person-panel li"))
}

test "picking a dashed card says what waits on it" {
  var estate = estate_of(300_000, :corrow, children: "Ann, Ben+, Jon?")
  list_children(edit estate.family, "Ben", "Eve")
  list_children(edit estate.family, "Jon", "...")
  tab = resume(estate)
  expect said_of(tab, "Jon's children") == [
    "Jon's children haven't all been traced. There may be any number of others, or none.",
    "Up to $200,000 of what's held waits on them.",
    "What goes to Ann and Eve depends on whether any are found.",
  ]
  expect tab.count(css(".person-panel input")) == 0

  tab.type("Rules that apply", "Dunhollow")
  expect said_of(tab, "Jon's children")[1] == "Up to $100,000 of what's held waits on them."
  tab.click("There are no others: Jon's children")
  expect tab.count(css(".person-panel")) == 0
}

test "past ten unknowns it does so without a figure, and a reason still names the list" {
  var estate = estate_of(300_000, :corrow, children: "Ann, Ben+ {missing(10)}")
  list_children(edit estate.family, "Ben", "Eve ...")
  tab = resume(completed(estate))
  expect said_of(tab, "Ben's children")[1..]
    == ["Part of what's held waits on them.", "What goes to Eve depends on whether any are found."]
  expect said_of(tab, "Eve") == [
    "Nothing can be paid yet, since Eve's part could be split among any number of others until Ben's children have all been traced, but Eve could still inherit, depending on the news.",
  ]
}

test "a list that's out of play changes nothing" {
  var estate = estate_of(100, :corrow, children: "Ann, Ben, Cy")
  list_children(edit estate.family, "Ben", "...")
  estate.family.set_open(:siblings, true)
  tab = resume(estate)
  expect shares(tab) == ["Ann 1/3 $33.34", "Ben 1/3 $33.33", "Cy 1/3 $33.33"]
  expect tab.count(css(".held-back")) == 0 and dashed_cards(tab) == []
}
