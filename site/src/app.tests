import test_tabs { css, open_tab }
import ./visitor { begin, problems }

with test_tabs

test "an estate is opened with a name, an amount and a code, and outlasts a reload" {
  tab = begin("$480,000.5", "Corrow")
  tab.reload()
  expect tab.texts(css(".sheet hgroup > *"))
    == ["The estate of Pat", "$480,000.50, under the rules of Corrow"]
}

test "a missing name or an unreadable amount is pointed out" {
  tab = open_tab("/")
  expect problems(tab) == []
  tab.click("Begin the interview")
  expect problems(tab) == ["Give the name of the person who died."]
  expect tab.is_focused("Who has died?")

  tab.type("Who has died?", "Pat")
  tab.type("What is the estate worth?", each("", "0", "12,50", "-4", "lots"))
  tab.click("Begin the interview")
  expect problems(tab)[0].starts_with("Give an amount from $0.01")
}

test "each code's rules can be read" {
  tab = begin("1000", "Aldermoor")
  spouse_rule = css(".code-panel dd:first-of-type")
  expect tab.texts(spouse_rule) == [
    "Takes the first $150,000, and then 1/2 of the rest if there are descendants. If there are none, takes it all.",
  ]
  tab.type("Rules that apply", "Brackwater")
  expect tab.texts(spouse_rule) == [
    "Takes 1/3 of the estate if there are descendants. If there are none, takes 1/2 beside parents, siblings or their descendants, and otherwise all.",
  ]
  tab.type("Rules that apply", "Corrow")
  expect tab.texts(spouse_rule) == [
    "Takes the first $60,000, and then 1/2 of the rest if there are descendants. If there are none, takes 3/4 beside a parent, and otherwise all.",
  ]
  tab.type("Rules that apply", "Dunhollow")
  expect tab.texts(spouse_rule) == [
    "Takes the first $30,000, and then a child's share of the rest, but at least 1/4, if there are descendants. If there are none, takes 2/3 beside parents, siblings or their descendants, and otherwise all.",
  ]
}
