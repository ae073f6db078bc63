// The family tree, as it's drawn.
import test_tabs { css, open_tab }
import ./rules/helpers { estate_of, give }
import ./ruler { Ruler }
import ./visitor {
  NoRuler, begin, card, cards, large_family, name_them, problems, question, resume,
}

with test_tabs, Ruler = NoRuler {}

test "the tree grows as the interview goes, with a place for the next answer" {
  tab = begin("900", "Corrow")
  expect cards(tab) == ["Pat | Died without a will | $900.00 | to divide", "?"]
  name_them(tab, "spouse", "Sam+")
  name_them(tab, "child", "Ann?, Wilhelmina-Cunningham-Abernathy")
  expect cards(tab)[1..] == [
    "Ann | Child | Survival unknown",
    "?",
    "Wilhelmina-Cunningha… | Child | Living",
    "Sam | Spouse | Died earlier",
  ]
}

test "each line joins the right two cards" {
  tab = begin("900", "Brackwater")
  name_them(tab, "spouse", "Sam")
  tab.click("No children")
  name_them(tab, "parent", "Mum, Dad")
  name_them(tab, "sibling", "Sis+")
  name_them(tab, "child", "Nia")

  // Mum and Dad are in the top row, then Sis, Pat and Sam, and Nia is under Sis.
  expect tab.attribute(css(".kin", showing: "Sis"), "transform") == "translate(96 168)"
  expect tab.attribute(css(".kin", showing: "Pat"), "transform") == "translate(268 168)"
  for points in [
    "268,220 440,220",
    "268,220 268,146 96,146 96,220",
    "96,220 96,294 96,294 96,368",
    "268,220 268,146 182,146 182,72 96,72",
    "268,220 268,146 182,146 182,72 268,72",
  ] {
    expect tab.count(css(".line[points='{points}']")) == 1
  }
}

test "once the interview is over, each heir has a fraction and an amount" {
  tab = large_family()
  expect cards(tab) == [
    "Pat | Died without a will | $480,000.00 | to divide",
    "Ann | Child, had $15,000 | 3/32 | $45,000.00",
    "Ben | Child | Died earlier",
    "Eve | Grandchild | 1/16 | $30,000.00",
    "Fay | Grandchild | 1/16 | $30,000.00",
    "Cat | Child | Survival unknown",
    "Dan | Child | Died earlier",
    "Sam | Spouse | 21/32 | $315,000.00",
    "Held back | Until survival is known | 1/8 | $60,000.00",
  ]

  expect tab.texts(css(".tag"))
    == ["up to $30,000 more", "up to $15,000 more", "up to $15,000 more", "could get $60,000"]

  // Money reaches Sam, Ann, Eve and Fay, and passes through Ben. None goes toward Dan.
  expect tab.count(css(".flow-paid")) == 5
  expect tab.attribute(css(".flow-held"), "points") == "354,72 354,146 440,146 440,220"
  expect tab.attribute(css(".flow-dry"), "points") == "354,72 354,146 612,146 612,220"
}

test "a living relative who isn't paid is told whether that could change" {
  tab = open_tab("/")
  expect cards(tab).has("Lena | Grandchild | Nothing yet")
  tab.click("An advance")
  expect cards(tab)[1] == "Priya | Child, had $120,000 | Takes nothing"
}

test "with no relatives, the state takes it all" {
  tab = begin("900", "Corrow")
  for answer in ["Not married", "No children", "Both died earlier", "No brothers or sisters"] {
    tab.click(answer)
  }

  expect cards(tab)[1..] == ["The state | No relative can inherit | All | $900.00"]
}

test "ten unknown survivals are weighed, and with more the tree still has its figures" {
  tab = begin("1100", "Corrow")
  tab.click("Not married")
  name_them(tab, "child", "Ann, A?, B?, C?, D?, E?, F?, G?, H?, I?, J?")
  for _ in 0..10 { tab.click("No children") }
  expect cards(tab)[1] == "Ann | Child | 1/11 | $100.00" and tab.count(css(".unlisted")) == 0

  expect tab.is_visible("Compare the rules")

  tab.click("Change Spouse")
  name_them(tab, "spouse", "Sam?")
  expect cards(tab)[1] == "Ann | Child | Nothing yet"  // Sam's first portion would be all of it.
  expect tab.has_text(css(".unlisted"), "The survival of 11 relatives is unknown")

  tab.type("Rules that apply", "Brackwater")
  tab.click("No gifts")
  expect cards(tab)[1] == "Ann | Child | 2/33 | $66.66"
}

test "picking someone shows their reasons, and lets their survival be changed" {
  tab = large_family()
  tab.click(card("Cat"))
  expect tab.texts(css(".person-panel li"))[0]
    == "Nothing can be paid yet. Suppose that Cat is living, which gives the largest share."

  tab.press_in(card("Ben"), "enter")
  tab.click("Living: Ben")
  expect cards(tab)[2..4] == ["Ben | Child | 1/8 | $60,000.00", "Cat | Child | Survival unknown"]

  // His children were kept, so they aren't asked about again.
  tab.click("Died earlier: Ben")
  expect cards(tab)[3] == "Eve | Grandchild | 1/16 | $30,000.00"
  tab.click("Close")
  expect tab.count(css(".person-panel")) == 0
}

test "the interview resumes when a change opens a branch" {
  tab = large_family()
  tab.click(card("Ann"))
  tab.click("Died earlier: Ann")
  expect question(tab) == "Did Ann have children?" and tab.count(css(".person-panel")) == 0
}

test "the panel closes when another code takes its person out of play" {
  tab = begin("900", "Brackwater")
  name_them(tab, "spouse", "Sam")
  name_them(tab, "child", "Ann")
  tab.click(card("Ann"))
  expect tab.count(css(".person-panel")) == 1
  tab.type("Rules that apply", "Aldermoor")
  expect tab.count(css(".person-panel")) == 0
}

test "where a first portion makes long fractions, the tree's are of the rest" {
  tab = begin("487,213.59", "Corrow")
  name_them(tab, "spouse", "Sam")
  name_them(tab, "child", "Ann, Ben, Cat?")
  tab.click("No children")

  // If Cat is living, all four have half a cent over, and the two odd cents go to Sam and Ann. If
  // not, they go to Ann and Ben. So only Ann is sure of one.
  expect cards(tab)[1..] == [
    "Ann | Child | 1/6 of the rest | $71,202.27",
    "Ben | Child | 1/6 of the rest | $71,202.26",
    "Cat | Child | Survival unknown",
    "Sam | Spouse | $60,000 + 1/2 | $273,606.79",
    "Held back | Until survival is known | 1/6 of the rest | $71,202.27",
  ]

  expect tab.has_text(css("figcaption"), "what's left after the spouse's first $60,000.")
  expect tab.texts(css(".shares .fraction"))[1] == "14240453/97442718"
}

test "a long fraction gives way to a percentage, once a new child's gift has been asked for" {
  var estate = estate_of(1, :aldermoor, spouse: "Sam", children: "Ann, Ben")
  estate.value = 612_345_67
  give(edit estate, "Ann", 40_000_00)
  give(edit estate, "Ben", 0)
  tab = resume(estate)
  tab.click("Change Children")
  tab.click("Add a child")
  tab.type("Name of child 3", "Cy")
  tab.press("enter")
  tab.press("enter")
  expect question(tab) == "Did Pat give anyone an advance?"
  expect problems(tab)[0].starts_with("Nothing is recorded yet for Cy.")

  tab.type("Gift to Cy", "0")
  tab.click("Continue")
  expect cards(tab)[1..] == [
    "Ann | Child, had $40,000 | about 8.2% | $50,390.95",
    "Ben | Child | about 14.8% | $90,390.94",
    "Cy | Child | about 14.8% | $90,390.94",
    "Sam | Spouse | $150,000 + 1/2 | $381,172.84",
  ]

  expect tab.texts(css(".kin .exact"))[0] == "10078189/122469134"
  expect tab.texts(css(".shares .fraction"))[1] == "10078189/122469134"
  expect tab.has_text(css("figcaption"), "small fraction under it, is of the whole estate.")
}

test "four digits below the line are kept, and five aren't" {
  (dollars, figure) = each((9999, "4999/9999"), (5000, "about 50.0%"))
  var estate = estate_of(dollars, :brackwater, children: "Ann, Ben")
  give(edit estate, "Ann", 1_00)
  give(edit estate, "Ben", 0)
  expect resume(estate).texts(css(".tone-heir .figure"))[0] == figure
}
