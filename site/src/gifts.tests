// The question about gifts, when it's first asked and when it comes back.
import test_tabs { BrowserTab, css }
import ./rules/families { Relative, grow_deep, interviewed }
import ./rules/family { Entry }
import ./rules/helpers { estate_of, give }
import ./rules/interview
import ./ruler { Ruler }
import ./visitor {
  NoRuler, answers, begin, name_them, problems, question, resume, saved_estate, shares,
}

with test_tabs, Ruler = NoRuler {}

test "a gift that can't be read stops the answer" {
  tab = begin("1000", "Brackwater")
  tab.click("Not married")
  name_them(tab, "child", "Ann, Ben")
  tab.type("Gift to Ben", "a house")
  tab.click("Continue")
  expect problems(tab).size == 1 and tab.is_focused("Gift to Ben")
}

test "a second Enter doesn't answer the question about gifts" {
  tab = begin("100,000", "Brackwater")
  tab.click("Not married")
  tab.type("Name of child 1", "Ann")
  tab.click("Add a child")
  tab.type("Name of child 2", "Ben")
  tab.press("enter")
  tab.press("enter")
  amounts = css(".shares .amount")
  expect question(tab) == "Did Pat give anyone an advance?" and tab.texts(amounts) == []
  expect problems(tab) == [`Write a gift, or press "No gifts".`]

  tab.type("Gift to Ann", "$20,000")
  tab.click("Continue")
  expect tab.texts(amounts) == ["$40,000.00", "$60,000.00"]

  tab.click("Change Earlier gifts")
  tab.click("No gifts")
  expect tab.texts(amounts) == ["$50,000.00", "$50,000.00"]
}

test "gifts are only recorded by writing an amount or pressing No gifts" {
  var estate = estate_of(1000, :brackwater, children: "Ann, Ben")
  is_changing = each(false, true)
  if is_changing {
    give(edit estate, "Ann", 70_00)
    give(edit estate, "Ben", 0)
  }

  (to_ann, to_ben, recorded) = each(
    ("", "", ""),
    (" ", "", ""),
    ("0", "", "None"),
    ("", "$0.00", "None"),
    ("", "5", "$5 to Ben"),
    ("5", "0", "$5 to Ann"),
  )

  tab = resume(estate)
  if is_changing { tab.click("Change Earlier gifts") }
  tab.type("Gift to Ann", to_ann)
  tab.type("Gift to Ben", to_ben)
  if each(false, true) {
    tab.click("No gifts")
    expect question(tab) == "" and answers(tab)[3] == "None"
    return
  }

  before = answers(tab)
  tab.click("Continue")
  if recorded.is_empty() {
    expect problems(tab) == [`Write a gift, or press "No gifts".`] and answers(tab) == before
  } else {
    expect question(tab) == "" and answers(tab)[3] == recorded
  }
}

test "a child who is added later is asked about gifts" {
  tab = begin("1000", "Brackwater")
  tab.click("Not married")
  name_them(tab, "child", "Ann, Ben")
  tab.type("Gift to Ann", "50")
  tab.click("Continue")
  tab.click("Change Children")
  tab.click("Add a child")
  tab.type("Name of child 3", "Cat")
  tab.click("Continue")
  expect tab.value("Gift to Ann") == "$50.00" and tab.value("Gift to Cat") == ""
}

test "the gifts stay until a new person's box has an amount, or the button for none is pressed" {
  var estate = estate_of(1000, :brackwater, children: "Ann, Ben, Cy, Di")
  to_ann = each(0, 70_00)
  give(edit estate, "Ann", to_ann)
  give(edit estate, "Ben", 0)
  tab = resume(estate)
  if each(false, true) { tab.type("Gift to Ben", "0") }
  tab.press_in("Gift to Ann", "enter")
  expect question(tab) == "Did Pat give anyone an advance?" and tab.is_focused("Gift to Cy")
  advice = if to_ann > 0 { `"No other gifts"` } else { `"No gifts" if nobody listed had one` }
  expect problems(tab)
    == ["Nothing is recorded yet for Cy and Di. Write a gift there, even 0, or press {advice}."]

  if each(false, true) {
    tab.click(if to_ann > 0 { "No other gifts" } else { "No gifts" })
  } else {
    tab.type("Gift to Di", "0")
    tab.click("Continue")
  }

  expect question(tab) == "" and answers(tab)[3] == if to_ann > 0 { "$70 to Ann" } else { "None" }
}

// Ann's gift is recorded, and then a third child brings the question back.
fn with_cy_added() -> BrowserTab {
  tab = begin("90,000", "Brackwater")
  tab.click("Not married")
  name_them(tab, "child", "Ann, Ben")
  expect tab.is_visible("No gifts") and not tab.is_visible("No other gifts")
  tab.type("Gift to Ann", "30,000")
  tab.click("Continue")
  tab.click("Change Children")
  tab.click("Add a child")
  tab.type("Name of child 3", "Cy")
  tab.click("Continue")
  tab
}

test "No other gifts keeps a recorded gift, and No gifts under Change clears it" {
  tab = with_cy_added()
  expect not tab.is_visible("No gifts")
  tab.click("No other gifts")
  expect shares(tab) == ["Ann 1/9 $10,000.00", "Ben 4/9 $40,000.00", "Cy 4/9 $40,000.00"]

  tab.click("Change Earlier gifts")
  expect not tab.is_visible("No other gifts")
  tab.click("No gifts")
  expect shares(tab) == ["Ann 1/3 $30,000.00", "Ben 1/3 $30,000.00", "Cy 1/3 $30,000.00"]
}

test "No other gifts records what has just been written" {
  tab = with_cy_added()
  tab.type("Gift to Cy", "15,000")
  tab.click("No other gifts")
  expect shares(tab) == ["Ann 1/6 $15,000.00", "Ben 1/2 $45,000.00", "Cy 1/3 $30,000.00"]
}

test "No other gifts refuses a bad amount, in an old box or a new one" {
  tab = with_cy_added()
  saved = tab.stored(:local, "desk")
  if each(false, true) { tab.click("Continue") }
  box = each("Gift to Ann", "Gift to Cy")
  tab.type(box, "abc")
  tab.click("No other gifts")
  expect problems(tab) == ["Write each gift as an amount, such as 40,000 or 950.25."]
  expect tab.is_focused(box) and tab.stored(:local, "desk") == saved
}

test "a recorded gift can still be taken back, by clearing its box" {
  tab = with_cy_added()
  tab.type("Gift to Ann", "")
  tab.click("No other gifts")
  expect answers(tab)[3] == "None"
}

test "the message is that of the last button pressed, for as long as it would still be refused" {
  tab = with_cy_added()
  nothing_for_cy =
    `Nothing is recorded yet for Cy. Write a gift there, even 0, or press "No other gifts".`
  tab.type("Gift to Ann", "abc")
  expect problems(tab) == [] and tab.attribute("Gift to Ann", "aria-invalid") == "false"
  tab.click("Continue")
  expect problems(tab) == [nothing_for_cy] and tab.is_focused("Gift to Cy")
  expect tab.attribute("Gift to Ann", "aria-invalid") == "true"

  tab.click("No other gifts")
  expect problems(tab) == ["Write each gift as an amount, such as 40,000 or 950.25."]
  expect tab.is_focused("Gift to Ann")
  tab.type("Gift to Ann", "30,000")
  expect problems(tab) == []

  tab.click("Continue")
  expect problems(tab) == [nothing_for_cy]
  tab.type("Gift to Cy", "0")
  expect problems(tab) == []
  tab.click("Continue")
  expect shares(tab) == ["Ann 1/9 $10,000.00", "Ben 4/9 $40,000.00", "Cy 4/9 $40,000.00"]
}

type Typing = nothing | blank | zero | amount | nonsense

test "however the question is answered when it comes back, a gift is only lost from a changed box" (
  relatives: [Relative; 5],
  group_pick: u8,
  box_pick: u8,
  typing: Typing,
) {
  set_time_limit(120s)
  var estate = interviewed(grow_deep(relatives, :children), :brackwater, :large)
  groups = interview.groups_in_play(estate).filter(group => group is :children | :children_of(_))
  group = groups[Int(group_pick) % groups.size]
  estate.family.list(group, estate.family.entries(group) + [Entry { name: "New" }])
  if interview.next_question(estate) != :gifts { return }

  listed = interview.gift_candidates(estate)
  changed = listed[Int(box_pick) % listed.size]
  typed: Str? = match typing {
    :nothing => none
    :blank => ""
    :zero => "0"
    :amount => "5"
    :nonsense => "abc"
  }

  // Whatever buttons the form has, each is tried.
  buttons = css(".question button")
  tab = resume(estate)
  label = tab.texts(buttons)[each(0..tab.count(buttons))]
  if typed is some(text) { tab.type(css("#gift-{changed}"), text) }
  tab.click(label)

  after = saved_estate(tab)
  for id, person in estate.family.people {
    if person.gift is not none and (typed is none or id != changed) {
      expect after.family.people[id].gift == person.gift
    }
  }

  // There has to be a way on that needs nothing written.
  if typed is none and label != "Continue" { expect question(tab) == "" }
  tab.close()
}
