// An answer that's half written waits while the visitor sees to something else.
import test_tabs { css }
import ./visitor { answers, begin, name_them }

with test_tabs

test "the children who have been typed are still there after the spouse's name is corrected" {
  tab = begin("900", "Dunhollow")
  name_them(tab, "spouse", "Sma+")
  tab.type("Name of child 1", "Ann")
  tab.click("Add a child")
  tab.type("Name of child 2", "Ben")
  tab.click("Unknown: child 2")

  tab.click("Change Spouse")
  tab.type("Name of spouse 1", "Sam")
  tab.click(each("Cancel", "Continue"))
  expect tab.value("Name of child 1") == "Ann"
  tab.click("Continue")
  expect answers(tab)[2] == "Ann, Ben (unknown)"
}
