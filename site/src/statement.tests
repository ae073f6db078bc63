// The written statement under the tree.
import test_tabs { BrowserTab, css, open_tab }
import ./rules/codes { Code }
import ./rules/families {
  Relative, Sketch, Wealth, grow_uncertain, interviewed, positions, with_missing,
}
import ./rules/helpers { completed, estate_of, give, list, list_children }
import ./rules/model
import ./ruler { Ruler }
import ./visitor {
  NoRuler, begin, card, cards, compared, large_family, name_them, resume, shares, shown_releases,
  whys,
}

with test_tabs, Ruler = NoRuler {}

fn column(tab: BrowserTab, selector: Str) -> List<Text> { tab.texts(css(".shares {selector}")) }

test "the table has every heir and what's held, and adds up" {
  tab = large_family()
  expect column(tab, ".who strong") == ["Sam", "Ann", "Eve", "Fay", "Held back"]
  expect column(tab, ".fraction") == ["21/32", "3/32", "1/16", "1/16", "1/8"]
  expect column(tab, ".fraction + small") == ["65.6%", "9.4%", "6.3%", "6.3%", "12.5%"]
  expect column(tab, ".amount")
    == ["$315,000.00", "$45,000.00", "$30,000.00", "$30,000.00", "$60,000.00"]
  expect column(tab, ".total") == ["These add up to $480,000.00."]
  expect whys(tab)[1]
    == "After the spouse's share, $165,000 goes to the descendants. With earlier gifts of $15,000 added in and the total split 3 ways, Ann's part is $60,000. Less the $15,000 already given, that leaves $45,000. That supposes Cat is living, and is the least that Ann can get."
}

test "those who take nothing are listed, with why" {
  tab = large_family()
  expect tab.texts(css(".passed-over dd")) == [
    "Ben died before Pat. The branch goes on through Eve and Fay.",
    "Dan died before Pat, and nobody in that branch is living, so it takes nothing.",
  ]
}

test "those who have nothing yet are listed with why, on paper too, until there's news" {
  tab = begin("300,000", "Corrow")
  tab.click("Not married")
  name_them(tab, "child", "Ann, Ben+, Jon?")
  name_them(tab, "child", "Eve")
  tab.click("Don't know")
  for is_printing in [true, false] {
    tab.set_printing(is_printing)
    expect shares(tab) == ["Ann 1/3 $100,000.00", "Held back 2/3 $200,000.00"]
    expect tab.texts(css(":is(.nothing-yet, .passed-over) :is(h2, dt)"))
      == ["Who has nothing yet", "Jon", "Eve", "Who takes nothing", "Ben"]
    expect tab.texts(css(".nothing-yet dd"))[1].starts_with(
      "Nothing can be paid yet, since Eve's part could be split among any number of others until Jon's children have all been traced."
    )
  }

  tab.click("Jon is living")
  expect shares(tab) == ["Ann", "Jon", "Eve"].map(name => "{name} 1/3 $100,000.00")
  expect not tab.is_visible("Who has nothing yet")
}

test "a missing son and his daughter have nothing yet" {
  tab = open_tab("/")
  tab.click("Open this example")
  expect tab.texts(css(".nothing-yet dt")) == ["Jonas", "Lena"]
}

// A made-up relative's name is a number.
fn relatives_in(tab: BrowserTab, selector: Str) -> List<Int> {
  tab.texts(css(selector)).filter_map(name => name.to_int()).sorted()
}

test "each named relative on the tree is in just one part of the statement, as their card says" (
  sketch: Sketch,
  code: Code,
  wealth: Wealth,
  has_lists: Bool,
  extras: [u8; 11]?,
) {
  set_time_limit(120s)
  var truth = sketch.truth().filter(person => has_lists or not person.is_stand_in)
  if extras is some(picks) { truth = with_missing(truth, 11, picks, code, wealth) }

  tab = resume(interviewed(truth, code, wealth))
  expect relatives_in(tab, ".who strong, .nothing-yet dt, .passed-over dt")
    == relatives_in(tab, ".kin .name")
  expect relatives_in(tab, ".who strong") == relatives_in(tab, ".tone-heir .name")
  expect relatives_in(tab, ".nothing-yet dt")
    == relatives_in(tab, ".kin:not(.tone-heir):has(.tag) .name")

  (names, reasons) = (tab.texts(css(".nothing-yet dt")), tab.texts(css(".nothing-yet dd")))
  expect tab.is_visible("Who has nothing yet") == not names.is_empty()
  expect names.all(name => name.to_int() is not none)
  if names.last() is some(name) {
    tab.press_in(card(name), "enter")
    expect reasons.last() == tab.texts(css(".person-panel li")).join(" ")
  }

  tab.close()
}

test "an odd cent goes to one heir, and the table can be sorted" {
  tab = begin("100", "Corrow")
  tab.click("Not married")
  name_them(tab, "child", "Cat, Ann, Ben")
  expect column(tab, ".amount") == ["$33.34", "$33.33", "$33.33"]
  expect column(tab, ".total") == ["These add up to $100.00."]
  tab.click("Heir")
  expect column(tab, ".amount") == ["$33.33", "$33.33", "$33.34"]
}

test "no shares are shown while a question is open" {
  tab = large_family()
  tab.click("Change Children")
  tab.click("Add a child")
  tab.type("Name of child 5", "Gus")
  tab.click("Died earlier: child 5")
  tab.click("Continue")
  expect column(tab, ".amount") == []
  tab.click("No children")
  expect column(tab, ".amount").size == 5
}

test "what's held back is shown going each way, and is released when there's news" {
  tab = large_family()
  expect tab.texts(css(".held-back h2")) == ["$60,000.00 is held back"]
  expect tab.texts(css(".releases :is(h3, p)")) == [
    "If Cat is living",
    "Cat +$60,000.00",
    "If Cat died earlier",
    "Ann +$30,000.00",
    "Eve +$15,000.00",
    "Fay +$15,000.00",
  ]

  (news, amounts) = each(
    ("Cat is living", "$315,000.00 $45,000.00 $60,000.00 $30,000.00 $30,000.00"),
    ("Cat died earlier", "$315,000.00 $75,000.00 $45,000.00 $45,000.00"),
  )
  tab.click(news)
  expect column(tab, ".amount").join(" ") == amounts
  expect tab.count(css(".held-back")) == 0
}

test "a survival that only matters one way is only named there" {
  tab = begin("900", "Corrow")
  tab.click("Not married")
  name_them(tab, "child", "Ann, Ben?")
  name_them(tab, "child", "Cat?")
  tab.click("No children")
  expect tab.texts(css(".releases h3"))
    == ["If Ben is living", "If Cat is living, and Ben died earlier", "If Ben and Cat died earlier"]
}

test "a long list of outcomes starts short" {
  tab = begin("900", "Corrow")
  tab.click("Not married")
  name_them(tab, "child", "Ann, A?, B?, C?, D?")
  for _ in 0..4 { tab.click("No children") }
  expect shown_releases(tab).size == 8
  tab.click("Show all 16 outcomes")
  expect shown_releases(tab).size == 16
}

test "the same family is shown under each code" {
  tab = large_family()
  expect compared(tab) == [
    "Sam | $315,000.00 | $160,000.00 | $270,000.00 | $142,500.00",
    "Ann | $45,000.00 | $96,666.67 | $70,000.00 | $112,500.00",
    "Eve | $30,000.00 | $55,833.33 | $35,000.00 | $56,250.00",
    "Fay | $30,000.00 | $55,833.33 | $35,000.00 | $56,250.00",
    "Held back | $60,000.00 | $111,666.67 | $70,000.00 | $112,500.00",
  ]
  expect tab.texts(css(".compared.current"))[0] == "$315,000.00"
}

test "an heir whose share would be held under another code isn't told that it's nothing" {
  tab = begin("100,000", "Aldermoor")
  name_them(tab, "spouse", "Sam?")
  name_them(tab, "child", "Ann")
  expect compared(tab)[0] == "Ann | nothing yet | $66,666.67 | $20,000.00 | $35,000.00"
}

test "the comparison says \"nothing\" just where no news could bring a cent" (
  relatives: [Relative; 5],
  has_descendants: Bool,
  wealth: Wealth,
) {
  truth = grow_uncertain(relatives, 2, has_descendants)
  estate = interviewed(truth, :brackwater, wealth)
  seats = positions(estate, truth)
  tab = resume(estate)
  for row in compared(tab) {
    cells = row.split_text(" | ").list()
    person = cells[0].to_int() else continue
    for at, code in Code.all {
      if not cells[at + 1].starts_with("nothing") { continue }

      could_come = [0, 1, 2, 3].any(news => {
        var traced = copy truth
        traced[0].fate = if news % 2 == 0 { :living } else { :died_earlier }
        traced[1].fate = if news < 2 { :living } else { :died_earlier }
        model.least_shares(traced, code, wealth.cents, seats)[person].cents > 0
      })

      expect (cells[at + 1] == "nothing") == not could_come
    }
  }

  tab.close()
}

test "a code that would ask more shows no figures until it has" {
  tab = begin("1200", "Aldermoor")
  tab.click("Not married")
  tab.click("No children")
  name_them(tab, "parent", "Mum")
  expect compared(tab) == ["Mum | $1,200.00 | not known | $1,200.00 | $1,200.00"]

  tab.click("Continue under Brackwater")
  name_them(tab, "sibling", "Sis")
  expect compared(tab) == [
    "Mum | $1,200.00 | $600.00 | $1,200.00 | $1,200.00",
    "Sis | nothing | $600.00 | nothing | nothing",
  ]
}

test "with many outcomes, the comparison waits to be asked for" {
  tab = begin("800", "Corrow")
  tab.click("Not married")
  name_them(tab, "child", "Ann, A?, B?, C?, D?, E?, F?, G?")
  for _ in 0..7 { tab.click("No children") }
  expect compared(tab) == []
  tab.click("Compare the rules")
  expect compared(tab)[0] == "Ann | not known | not known | $100.00 | $100.00"
}

test "a gift, a missing son and a dead one each read the same in the table, the lists and the tree" {
  var estate = estate_of(90_000, :brackwater, children: "Ann, Ben, Cy?, Ed+")
  list_children(edit estate.family, "Cy", "Di")
  give(edit estate, "Ann", 90_000_00)
  tab = resume(completed(estate))
  expect shares(tab) == ["Ben 1/2 $45,000.00", "Held back 1/2 $45,000.00"]
  expect whys(tab)[1] == "Who gets this depends on a survival that isn't known."
  expect tab.texts(css(":is(.nothing-yet, .passed-over) :is(h2, dt)"))
    == ["Who has nothing yet", "Cy", "Di", "Who takes nothing", "Ann", "Ed"]
  expect cards(tab)[1..6] == [
    "Ann | Child, had $90,000 | Takes nothing",
    "Ben | Child | 1/2 | $45,000.00",
    "Cy | Child | Survival unknown",
    "Di | Grandchild | Nothing yet",
    "Ed | Child | Died earlier",
  ]

  tags = ["Ann", "Cy", "Di", "Ed"].map(name => tab.texts(css(".kin[aria-label^='{name},'] .tag")))
  expect tags == [[], ["could get $45,000"], ["could get $45,000"], []]
}

test "the table sorts by amount or by share, up and then down" {
  var estate = estate_of(90_000, :brackwater, children: "Ann, Ben, Cy")
  give(edit estate, "Ann", 36_000_00)
  give(edit estate, "Cy", 9000_00)
  tab = resume(completed(estate))
  expect shares(tab) == ["Ann 1/10 $9,000.00", "Ben 1/2 $45,000.00", "Cy 2/5 $36,000.00"]

  heading = each("Amount", "Share of estate")
  tab.click(heading)
  expect column(tab, ".who strong") == ["Ann", "Cy", "Ben"]
  tab.click(heading)
  expect column(tab, ".who strong") == ["Ben", "Cy", "Ann"]
}

test "two parents split their half, beside a sibling who has the other" {
  var estate = estate_of(90_000, :brackwater)
  list(edit estate.family, :parents, "Mo, Flo")
  list(edit estate.family, :siblings, "Al")
  tab = resume(estate)
  expect shares(tab) == ["Mo 1/4 $22,500.00", "Flo 1/4 $22,500.00", "Al 1/2 $45,000.00"]
  expect whys(tab)[0]
    == "No descendant survives, so parents and siblings each have half of $90,000. The parents' half is $45,000. Split 2 ways, Mo's part is $22,500."
}

test "with no relatives, the one row is the state's, beside the answers and the rules" {
  tab = resume(completed(estate_of(50_000, :corrow)))
  expect shares(tab) == ["The state All $50,000.00"]
  expect whys(tab) == ["No relative who could inherit survives, so the estate passes to the state."]
  expect tab.texts(css(".answers li :is(strong, p)"))[6..8] == ["Parents", "None living"]
  expect tab.texts(css(".code-panel :is(dt, dd)"))[2..6] == [
    "Descendants",
    "Children share equally. The shares of those who died earlier are pooled, and the next generation shares the pool equally.",
    "Earlier gifts",
    "They aren't counted.",
  ]
}
