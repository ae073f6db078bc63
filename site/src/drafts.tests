// An answer that's half written waits while the visitor sees to something else.
import test_tabs { BrowserTab }
import ./ruler { Ruler }
import ./visitor { NoRuler, answers, begin, name_them, question }

with test_tabs, Ruler = NoRuler {}

test "the children who have been typed are still there after the spouse's name is corrected" {
  tab = begin("900", "Dunhollow")
  name_them(tab, "spouse", "Sma+")
  tab.type("Name of child 1", "Ann")
  tab.click("Add a child")
  tab.type("Name of child 2", "Ben")
  tab.click("Unknown: child 2")

  tab.click("Change Spouse")
  tab.type("Name of spouse 1", "Sam")
  tab.click(each("Cancel", "Continue"))
  expect tab.value("Name of child 1") == "Ann"
  tab.click("Continue")
  expect answers(tab)[2] == "Ann, Ben (unknown)"
}

type Detour = look | rename | remove | revalue | recode

// Each of these ends back at the open question. Al is first, so removing him changes every id.
fn make_detour(tab: BrowserTab, detour: Detour) {
  match detour {
    :look => {
      tab.click("Change Children")
      tab.click("Cancel")
    }
    :rename => {
      tab.click("Change Spouse")
      tab.type("Name of spouse 1", "Max")
      tab.click("Continue")
    }
    :remove => {
      tab.click("Change Children")
      if tab.value("Name of child 1") == "Al" { tab.click("Remove child 1") }
      tab.click("Continue")
    }
    :revalue => {
      tab.click("Change Estate")
      tab.type("What is the estate worth?", "2000")
      tab.click("Save")
    }
    :recode => {
      tab.type("Rules that apply", "Aldermoor")  // Here the spouse takes it all, with no questions.
      tab.type("Rules that apply", "Brackwater")
    }
  }
}

test "what's typed stays with the person it's about, whatever is changed meanwhile" {
  detours = [Detour.all[each(0..5)], Detour.all[each(0..5)]]
  is_during_gifts = each(false, true)
  tab = begin("900", "Brackwater")
  name_them(tab, "spouse", "Sam")
  name_them(tab, "child", "Al, Ann, Ben+, Cat+")

  tab.type("Name of child 1", "Dan")
  if not is_during_gifts {
    for detour in detours { make_detour(tab, detour) }
  }

  expect question(tab) == "Did Ben have children?" and tab.value("Name of child 1") == "Dan"
  tab.click("Continue")
  expect question(tab) == "Did Cat have children?" and tab.value("Name of child 1") == ""
  tab.click("No children")

  tab.type("Gift to Ann", "50")
  if is_during_gifts {
    for detour in detours { make_detour(tab, detour) }
  }

  expect tab.value("Gift to Ann") == "50" and tab.value("Gift to Ben") == ""
}

test "a draft isn't carried into another estate" {
  tab = begin("900", "Corrow")
  tab.type("Name of spouse 1", "Sam")
  tab.click("New estate")
  tab.type("Who has died?", "Lee")
  tab.type("What is the estate worth?", "5")
  tab.click("Begin the interview")
  expect question(tab) == "Was Lee married?" and tab.value("Name of spouse 1") == ""
}

test "a draft about someone who is removed doesn't pass to whoever takes their id" {
  tab = begin("900", "Corrow")
  tab.click("Not married")
  name_them(tab, "child", "Ann+, Ben+")
  tab.type("Name of child 1", "Cat")
  tab.click("Change Children")
  tab.click("Remove child 1")
  tab.click("Continue")
  expect question(tab) == "Did Ben have children?" and tab.value("Name of child 1") == ""
}
