// What the page shows when more than ten survivals are unknown.
import test_tabs { BrowserTab, css }
import ./rules/helpers { completed, estate_of, id_of, list_children, missing }
import ./visitor { resume }

with test_tabs

fn shares(tab: BrowserTab) -> List<Text> {
  cells = tab.texts(css(".shares :is(.who strong, .fraction, .amount)"))
  cells.chunks(3).list().map(row => row.join(" "))
}

test "missing grandchildren only hold up their own branch, however many there are" {
  var estate = estate_of(450_000, :aldermoor, spouse: "Sam", children: "Ann, Ben+")
  list_children(edit estate.family, "Ben", missing(each(11, 40)))
  expect shares(resume(completed(estate)))
    == ["Sam 2/3 $300,000.00", "Ann 1/6 $75,000.00", "Held back 1/6 $75,000.00"]
}

test "amounts are rounded down and no releases are listed, until news leaves ten unknown" {
  tab = resume(completed(estate_of(100_000, :brackwater, children: "Ann {missing(11)}")))
  expect shares(tab) == ["Ann 1/12 $8,333.33", "Held back 11/12 $91,666.67"]
  expect tab.count(css(".releases li")) == 0

  tab.click("U4 died earlier")
  expect shares(tab) == ["Ann 1/11 $9,090.91", "Held back 10/11 $90,909.09"]
  expect tab.count(css(".releases li")) == 8
}

test "a gift still counts" {
  var estate = estate_of(110_000, :brackwater, children: "Ann, Ben {missing(11)}")
  estate.family.set_gift(id_of(estate.family, "Ann"), 7000_00)
  expect shares(resume(completed(estate)))
    == ["Ann 1/55 $2,000.00", "Ben 9/110 $9,000.00", "Held back 9/10 $99,000.00"]
}

test "someone who takes from a pool has a cautious figure" {
  // Eve's least is 1/18. Only Ben's third is sure to be pooled, and twelve could share it.
  var estate = estate_of(300_000, :corrow, children: "Ann, Ben+, Jon?")
  list_children(edit estate.family, "Ben", "Eve")
  list_children(edit estate.family, "Jon", missing(11))
  expect shares(resume(completed(estate)))
    == ["Ann 1/3 $100,000.00", "Eve 1/36 $8,333.33", "Held back 23/36 $191,666.67"]
}
