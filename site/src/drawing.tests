// The family tree, as it's drawn.
import test_tabs { css }
import ./visitor { begin, cards, name_them }

with test_tabs

test "the tree grows as the interview goes, with a place for the next answer" {
  tab = begin("900", "Corrow")
  expect cards(tab) == ["Pat | Died without a will | $900.00 | to divide", "?"]
  name_them(tab, "spouse", "Sam+")
  name_them(tab, "child", "Ann?, Wilhelmina-Cunningham-Abernathy")
  expect cards(tab)[1..] == [
    "Ann | Child | Survival unknown",
    "?",
    "Wilhelmina-Cunningham… | Child | Living",
    "Sam | Spouse | Died earlier",
  ]
}

test "each line joins the right two cards" {
  tab = begin("900", "Brackwater")
  name_them(tab, "spouse", "Sam")
  tab.click("No children")
  name_them(tab, "parent", "Mum, Dad")
  name_them(tab, "sibling", "Sis+")
  name_them(tab, "child", "Nia")

  // Mum and Dad are in the top row, then Sis, Pat and Sam, and Nia is under Sis.
  expect tab.attribute(css(".kin", showing: "Sis"), "transform") == "translate(96 168)"
  expect tab.attribute(css(".kin", showing: "Pat"), "transform") == "translate(268 168)"
  for points in [
    "268,220 440,220",
    "268,220 268,146 96,146 96,220",
    "96,220 96,294 96,294 96,368",
    "268,220 268,146 182,146 182,72 96,72",
    "268,220 268,146 182,146 182,72 268,72",
  ] {
    expect tab.count(css(".line[points='{points}']")) == 1
  }
}
