// The box "Pay in whole dollars".
import json
import test_tabs { BrowserTab, css, open_tab }
import ./rules/estate { Estate }
import ./rules/helpers { completed, estate_of, give, list, list_children, missing }
import ./ruler { Ruler }
import ./visitor {
  NoRuler, begin, cards, compared, name_them, question, resume, shares, shown_releases, whys,
}

with test_tabs, Ruler = NoRuler {}

const box = "Pay in whole dollars"

fn sam_and_ann() -> BrowserTab {
  tab = begin("200,000", "Brackwater")
  name_them(tab, "spouse", "Sam")
  name_them(tab, "child", "Ann")
  tab
}

fn ticked(estate: Estate) -> BrowserTab {
  tab = resume(completed(estate))
  tab.click(box)
  tab
}

test "the amounts are rounded to the dollar, and the fractions stay" {
  tab = sam_and_ann()
  expect not tab.is_checked(box)
  expect shares(tab) == ["Sam 1/3 $66,666.67", "Ann 2/3 $133,333.33"]

  tab.click(box)
  expect shares(tab) == ["Sam 1/3 $66,667", "Ann 2/3 $133,333"]
  expect tab.texts(css(".fraction + small")) == ["33.3%", "66.7%"]
  expect tab.texts(css(".total")) == ["These add up to $200,000."]
  expect cards(tab) == [
    "Pat | Died without a will | $200,000.00 | to divide",
    "Ann | Child | 2/3 | $133,333",
    "Sam | Spouse | 1/3 | $66,667",
  ]
  expect tab.is_visible("$200,000.00, under the rules of Brackwater")
  expect whys(tab)[0].ends_with("It's rounded up to the dollar.")
  expect whys(tab)[1].ends_with("It's rounded down to the dollar.")

  tab.click(box)
  expect shares(tab) == ["Sam 1/3 $66,666.67", "Ann 2/3 $133,333.33"]
}

test "the comparison is in whole dollars too" {
  tab = sam_and_ann()
  tab.click(box)
  expect compared(tab) == [
    "Sam | $175,000 | $66,667 | $130,000 | $115,000",
    "Ann | $25,000 | $133,333 | $70,000 | $85,000",
  ]
}

test "the box can be undone, is saved, and is clear for a new estate" {
  tab = sam_and_ann()
  tab.click(box)
  tab.click("Undo")
  expect not tab.is_checked(box) and shares(tab)[0] == "Sam 1/3 $66,666.67"

  tab.click("Redo")
  tab.reload()
  expect tab.is_checked(box) and shares(tab)[0] == "Sam 1/3 $66,667"

  tab.click(box)
  tab.click("Undo")
  expect tab.is_checked(box) and shares(tab)[0] == "Sam 1/3 $66,667"

  tab.click("New estate")
  tab.type("Who has died?", "Lee")
  tab.type("What is the estate worth?", "900")
  tab.click("Begin the interview")
  name_them(tab, "spouse", "Kim")
  expect not tab.is_checked(box) and shares(tab) == ["Kim All $900.00"]
}

test "an odd cent doesn't become an odd dollar" {
  var estate = estate_of(130_001, :dunhollow, spouse: "Sam")
  list(edit estate.family, :parents, "Mo, Flo")
  tab = resume(completed(estate))
  expect tab.texts(css(".amount")) == ["$96,667.34", "$16,666.83", "$16,666.83"]
  tab.click(box)
  expect tab.texts(css(".amount")) == ["$96,667", "$16,667", "$16,667"]
}

test "a gift keeps its cents" {
  var estate = estate_of(90_000, :brackwater, children: "Ann, Ben")
  give(edit estate, "Ann", 10_000_50)
  tab = ticked(estate)
  expect shares(tab) == ["Ann 53333/120000 $40,000", "Ben 66667/120000 $50,000"]
  expect cards(tab)[1] == "Ann | Child, had $10,000.50 | about 44.4% | $40,000"
}

test "what's held, its releases and the tags are in whole dollars" {
  tab = ticked(estate_of(450_000, :aldermoor, spouse: "Sam", children: "Ann, Jon?"))
  expect shares(tab) == ["Sam 2/3 $300,000", "Ann 1/6 $75,000", "Held back 1/6 $75,000"]
  expect cards(tab).has("Held back | Until survival is known | 1/6 | $75,000")
  expect tab.texts(css(".held-back h2")) == ["$75,000 is held back"]
  expect shown_releases(tab)
    == ["If Jon is living Jon +$75,000", "If Jon died earlier Ann +$75,000"]
  expect tab.texts(css(".tag")) == ["up to $75,000 more", "could get $75,000"]
}

test "with an open list, amounts and releases are rounded down to the dollar" {
  var estate = estate_of(101, :dunhollow, children: "Ann, Ben+, Cy?")
  list_children(edit estate.family, "Ben", "...")
  tab = ticked(estate)
  expect shares(tab) == ["Ann 1/3 $33", "Held back 2/3 $68"]
  expect whys(tab)[1].ends_with("It includes any odd dollars.")
  expect tab.texts(css(".releases p")) == [
    "Ann +$18",
    "Cy +$50",
    "Cy +$33",
    "Stays held until they're named $35",
    "Ann +$68",
    "Ann +$17",
    "Stays held until they're named $51",
  ]
}

test "past ten unknowns, the odd dollars are held until news comes" {
  (value, held, odd, after) =
    each((100_00, "$1", "odd dollars", "$33"), (100_25, "$1.25", "odd dollars and cents", "$33.25"))
  var estate = Estate { ..estate_of(1, :brackwater, children: "Ann, Ben, Cat, Dan+"), value }
  list_children(edit estate.family, "Dan", missing(11))
  give(edit estate, "Dan", 500_00)
  tab = ticked(estate)
  expect shares(tab) == ["Ann 1/3 $33", "Ben 1/3 $33", "Cat 1/3 $33", "Held back 0 {held}"]
  expect whys(tab)[3] == "These are the {odd}, left by rounding every share down."

  tab.click("U1 is living")
  expect shares(tab) == ["Ann 1/3 $34", "Ben 1/3 {after}", "Cat 1/3 $33"]
}

test "an estate's own cents go to one heir, and the statement says so" {
  tab = ticked(Estate { ..estate_of(1, :corrow, children: "Ann, Ben, Cat"), value: 100_50 })
  expect shares(tab) == ["Ann 1/3 $34", "Ben 1/3 $33.50", "Cat 1/3 $33"]
  expect tab.texts(css(".total")) == ["These add up to $100.50."]
  expect whys(tab)[1].ends_with(
    "It's rounded down to the dollar, and then has the estate's odd $0.50, so that no cent is lost."
  )
  expect tab.is_visible("The heirs are paid in whole dollars, apart from the estate's odd $0.50.")
  tab.click(box)
  expect tab.count(css(".unit-note")) == 0
}

test "the box stays ticked through a change of value, of code or of family" {
  tab = sam_and_ann()
  tab.click(box)
  tab.click("Change Estate")
  expect tab.value("What is the estate worth?") == "$200,000.00"
  tab.type("What is the estate worth?", "200,001")
  tab.click("Save")
  tab.type("Rules that apply", "Corrow")
  expect tab.texts(css(".amount")) == ["$130,001", "$70,000"]

  tab.click("Change Children")
  tab.click("Died earlier: child 1")
  tab.click("Continue")
  expect question(tab) == "Did Ann have children?"
  name_them(tab, "child", "Eve")
  expect tab.is_checked(box) and tab.texts(css(".amount")) == ["$130,001", "$70,000"]
}

test "ticking the box leaves a change that's half made, and it's still ticked once that's saved" {
  tab = sam_and_ann()
  tab.click("Change Estate")
  tab.type("What is the estate worth?", "100")
  tab.click(box)
  tab.click("Save")
  expect shares(tab) == ["Sam 1/3 $33", "Ann 2/3 $67"]
}

test "the box is clear in an older save" {
  saved = json.encode(estate_of(200_000, :brackwater, spouse: "Sam", children: "Ann"))
  older = saved.replace(`,"unit":"cent"`, "")
  expect not older.contains("unit")
  tab = open_tab("/")
  tab.store(:local, "desk", "\{\"open\":{older}\}")
  tab.reload()
  expect not tab.is_checked(box) and shares(tab)[0] == "Sam 1/3 $66,666.67"
}

test "the box follows another tab" {
  tab = sam_and_ann()
  open_tab("/").click(box)
  expect tab.is_checked(box) and shares(tab)[0] == "Sam 1/3 $66,667"
}
