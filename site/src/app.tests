import json
import test_tabs { css, open_tab }
import ./rules/helpers { estate_of }
import ./ruler { Ruler }
import ./visitor {
  NoRuler, answers, begin, cards, large_family, name_them, problems, question, shares,
}

with test_tabs, Ruler = NoRuler {}

test "an estate is opened with a name, an amount and a code, and outlasts a reload" {
  tab = begin("$480,000.5", "Corrow")
  tab.reload()
  expect tab.texts(css(".sheet hgroup > *"))
    == ["The estate of Pat", "$480,000.50, under the rules of Corrow"]
}

test "the example in README.md runs as it's shown" {
  tab = begin("450,000", "Aldermoor")
  name_them(tab, "spouse", "Sam")
  name_them(tab, "child", "Ann, Ben?")
  expect question(tab) == "Did Ben have children?"
  tab.click("No children")
  tab.click("No gifts")
  expect shares(tab) == ["Sam 2/3 $300,000.00", "Ann 1/6 $75,000.00", "Held back 1/6 $75,000.00"]

  expect tab.is_visible("Is there news of Ben?")
  tab.click("Ben is living")
  expect shares(tab) == ["Sam 2/3 $300,000.00", "Ann 1/6 $75,000.00", "Ben 1/6 $75,000.00"]
}

test "a missing name or an unreadable amount is pointed out" {
  tab = open_tab("/")
  expect problems(tab) == []
  tab.click("Begin the interview")
  expect problems(tab) == ["Give the name of the person who died."]
  expect tab.is_focused("Who has died?")

  tab.type("Who has died?", "Pat")
  tab.type("What is the estate worth?", each("", "0", "12,50", "-4", "lots"))
  tab.click("Begin the interview")
  expect problems(tab)[0].starts_with("Give an amount from $0.01")
}

test "each code's rules can be read" {
  tab = begin("1000", "Aldermoor")
  spouse_rule = css(".code-panel dd:first-of-type")
  expect tab.texts(spouse_rule) == [
    "Takes the first $150,000, and then 1/2 of the rest if there are descendants. If there are none, takes it all.",
  ]
  tab.type("Rules that apply", "Brackwater")
  expect tab.texts(spouse_rule) == [
    "Takes 1/3 of the estate if there are descendants. If there are none, takes 1/2 beside parents, siblings or their descendants, and otherwise all.",
  ]
  tab.type("Rules that apply", "Corrow")
  expect tab.texts(spouse_rule) == [
    "Takes the first $60,000, and then 1/2 of the rest if there are descendants. If there are none, takes 3/4 beside a parent, and otherwise all.",
  ]
  tab.type("Rules that apply", "Dunhollow")
  expect tab.texts(spouse_rule) == [
    "Takes the first $30,000, and then a child's share of the rest, but at least 1/4, if there are descendants. If there are none, takes 2/3 beside parents, siblings or their descendants, and otherwise all.",
  ]
}

test "an answer can be undone and redone" {
  tab = begin("900", "Corrow")
  tab.click("Not married")
  name_them(tab, "child", "Ann")
  tab.click("Undo")
  expect question(tab) == "Did Pat have children?" and answers(tab).size == 2
  tab.click("Redo")
  expect cards(tab)[1] == "Ann | Child | All | $900.00" and tab.is_disabled("Redo")
}

test "Undo closes a form about someone whom it removes" {
  tab = begin("900", "Corrow")
  tab.click("Not married")
  name_them(tab, "child", "Ann+")
  tab.type("Name of child 1", "Ben")
  tab.click("Undo")
  expect question(tab) == "Did Pat have children?" and tab.value("Name of child 1") == ""
}

test "Undo can't erase what another tab has done" {
  tab = begin("900", "Corrow")
  expect tab.is_visible("Undo")
  open_tab("/").click("Not married")
  expect question(tab) == "Did Pat have children?" and not tab.is_visible("Undo")
}

test "a new estate starts blank, and the last one can be had back" {
  tab = large_family()
  before = cards(tab)
  tab.click("New estate")
  expect tab.value("Who has died?") == ""
  expect not (tab.stored(:local, "desk") else "").contains("Pat")
  tab.click(each("Reopen", "Undo"))
  expect cards(tab) == before
}

test "the interview goes on when the browser can't save" {
  tab = begin("900", "Corrow")
  tab.set_storage_full(true)
  tab.click("Not married")
  expect question(tab) == "Did Pat have children?"
}

test "something saved that can't be read leads to the first screen" {
  tab = open_tab("/")
  tab.store(:local, "desk", `{"open":{"deceased":"Pat","value":0,"code":"corrow"}}`)
  tab.reload()
  expect tab.is_visible("Begin the interview")
}

const refusal = "A saved estate couldn't be read. Beginning another will replace it."

test "a save that's refused is owned up to, and kept until another estate is begun" {
  saved = json.encode(estate_of(450_000, :aldermoor, spouse: "Sam", children: "Ann"))
  tab = open_tab("/")
  expect not tab.is_visible(refusal)
  tab.store(:local, "desk", "\{\"open\":{saved}\}")
  tab.reload()
  expect cards(tab).has("Sam | Spouse | 2/3 | $300,000.00")

  (before, after) = each(
    (`],"listed"`, `,{"name":"Tess","fate":"living","group":"spouse"}],"listed"`),
    ("45000000", "-5"),
    (`"deceased":`, ""),
  )

  edited = "\{\"open\":{saved.replace(before, after)}\}"
  tab.store(:local, "desk", edited)
  tab.reload()
  expect tab.is_visible("Begin the interview") and tab.is_visible(refusal)
  tab.click("Cousins")
  tab.type("Who has died?", "Lee")
  tab.click("Begin the interview")
  expect tab.stored(:local, "desk") == edited

  tab.type("What is the estate worth?", "5")
  tab.click("Begin the interview")
  tab.reload()
  expect question(tab) == "Was Lee married?"
  tab.click("New estate")
  expect tab.is_visible("Begin the interview") and not tab.is_visible(refusal)
}

fn example_shares(title: Str) -> List<Text> {
  tab = open_tab("/", browser: title)
  tab.click(title)
  preview = cards(tab)
  tab.click("Open this example")
  expect cards(tab) == preview
  tab.texts(css(".shares :is(.who strong, .fraction)")).chunks(2).list().map(row => row.join(" "))
}

test "each example opens as it was shown, with the shares that its story tells of" {
  expect example_shares("A missing son")
    == ["Walter 2/3", "Clara 1/9", "Ivy 1/18", "Theo 1/18", "Held back 1/9"]
  expect example_shares("An advance") == ["Meera 1/3", "Rohan 8/45", "Dev 11/45", "Asha 11/45"]
  expect example_shares("Cousins") == ["Abena 1/3", "Esi 1/6", "Kwame 1/6", "Akos 1/6", "Nana 1/6"]
  expect example_shares("No children")
    == ["Rui 1/2", "Amélia 1/4", "Tiago 1/8", "Leonor 1/16", "Bia 1/16"]
}

test "the focus moves to the result when the last question goes" {
  expect large_family().is_focused(css("h1"))
}
