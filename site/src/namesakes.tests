// Relatives often share a name, and the page still has to say which of them it means.
import test_tabs { css }
import ./visitor { begin, name_them, question }

with test_tabs

test "two missing cousins called John are told apart" {
  tab = begin("900", "Dunhollow")
  tab.click("Not married")
  name_them(tab, "child", "Ann+, Ben+")
  name_them(tab, "child", "John?, Eve")
  tab.click("No children")
  name_them(tab, "child", "John?, Fay")
  expect question(tab) == "Did John (Ben's child) have children?"
  tab.click("No children")

  expect tab.texts(css(".releases li:nth-child(2) > *")) == [
    "If John (Ann's child) is living, and John (Ben's child) died earlier",
    "John (Ann's child) +$225.00",
    "Fay +$225.00",
  ]

  tab.click("John (Ben's child) died earlier")
  expect tab.texts(css(".shares :is(.who strong, .amount)"))
    == ["Eve", "$225.00", "Fay", "$450.00", "Held back", "$225.00"]
}

test "a child is told from the parent whom they were named for" {
  tab = begin("900", "Dunhollow")
  tab.click("Not married")
  name_them(tab, "child", "Pat+")
  expect question(tab) == "Did Pat (child) have children?"
}
