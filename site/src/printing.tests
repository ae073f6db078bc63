// The statement, as it comes out on paper.
import test_tabs { BrowserTab, css }
import ./rules/estate { Estate }
import ./rules/helpers { estate_of, list_children }
import ./visitor { resume }

with test_tabs

// Ann is living, and these other children are unknown.
fn with_missing(names: Str, spouse: Str = "") -> Estate {
  var estate = estate_of(120_000, :brackwater, spouse: spouse, children: "Ann {names}")
  for id, person in copy estate.family.people {
    if person.group == :children { list_children(edit estate.family, person.name, "") }
    estate.family.set_gift(id, 0)
  }

  estate
}

fn printed_releases(tab: BrowserTab) -> List<Text> {
  tab.set_printing(true)
  tab.texts(css(".releases li"))
}

fn expect_no_controls(tab: BrowserTab) {
  expect tab.texts(css("button, select, input, th svg")) == []
}

test "all sixteen releases are printed, without Show all being pressed" {
  tab = resume(with_missing("Ben? Cy? Di? Ed?"))
  printed = printed_releases(tab)
  expect printed.size == 16
  expect printed.has("If Ben, Cy, Di and Ed died earlier Ann +$96,000.00")
  expect_no_controls(tab)
}

test "of 128 releases, eight are printed, and how many there are" {
  tab = resume(with_missing("Ben? Cy? Di? Ed? Flo? Gus? Hal?"))
  expect printed_releases(tab).size == 8
  expect tab.is_visible("These are the first 8 of 128 ways that it could be released.")
  expect_no_controls(tab)
}
