// The tree and the statement, as they come out on paper. test/first_sheet.mjs prints real sheets.
import test_tabs { BrowserTab, css, wait }
import ./chart/layout { card_width }
import ./rules/estate { Estate }
import ./rules/helpers {
  completed, estate_of, list_children, missing, report_on, with_grandchildren, with_many_children,
}
import ./rules/releases
import ./visitor {
  cards, is_in_frame, large_family, more_tree, resume, resume_at, shares, shown_releases,
}
import ./words/reasons

with test_tabs

// Ann is living, and these other children are unknown.
fn ann_and(names: Str, spouse: Str = "") -> Estate {
  completed(estate_of(120_000, :brackwater, spouse: spouse, children: "Ann {names}"))
}

fn printed_releases(tab: BrowserTab) -> List<Text> {
  tab.set_printing(true)
  shown_releases(tab)
}

fn expect_no_controls(tab: BrowserTab) {
  expect tab.texts(css("button, select, input, th svg")) == []
}

test "all sixteen releases are printed, without Show all being pressed" {
  tab = resume(ann_and("Ben? Cy? Di? Ed?"))
  printed = printed_releases(tab)
  expect printed.size == 16
  expect printed.has("If Ben, Cy, Di and Ed died earlier Ann +$96,000.00")
  expect_no_controls(tab)
}

test "of 128 releases, eight are printed, and how many there are" {
  tab = resume(ann_and("Ben? Cy? Di? Ed? Flo? Gus? Hal?"))
  expect printed_releases(tab).size == 8
  expect tab.is_visible("These are the first 8 of 128 ways that it could be released.")
  expect_no_controls(tab)
}

test "the paper has every release, or else says how many it leaves out" {
  // A spouse whose first portion is the whole estate adds just one release, if living.
  (children, spouse, count) =
    each((1, "", 2), (3, "", 8), (3, "Sam?", 9), (6, "", 64), (6, "Sam?", 65))
  estate = Estate { ..ann_and(missing(children), spouse: spouse), code: :aldermoor }
  found = report_on(estate)
  all = releases.releases(found).map(release => "If {reasons.supposing(found, release.supposed)}")
  expect all.size == count

  tab = resume(estate)
  expect tab.texts(css(".releases h3")) == all[..min(count, 8)]
  expect tab.texts(css(".held-back .left-out")) == []
  shows_all = count > 8 and each(false, true)
  if shows_all { tab.click("Show all {count} outcomes") }

  tab.set_printing(true)
  (printed, note) = (tab.texts(css(".releases h3")), tab.texts(css(".held-back .left-out")))
  if count <= 64 or shows_all {
    expect printed == all and note == []
  } else {
    expect printed == all[..8]
    expect note == ["These are the first 8 of {count} ways that it could be released."]
  }
}

test "the paper has each open list's card, and names the lists" {
  var estate = estate_of(120_000, :corrow, children: "Ann, Jon? ...")
  list_children(edit estate.family, "Jon", "...")
  tab = resume(estate)
  expect printed_releases(tab).size == 4
  expect cards(tab).has("Jon's children | not traced | Any number, or none")
  expect tab.has_text(css(".open-lists"), "others among Pat's children and Jon's children.")
  expect_no_controls(tab)
}

test "the paper says when the heirs are paid in whole dollars, and doesn't show the box" {
  line = "The heirs are paid in whole dollars."
  tab = resume(estate_of(200_000, :brackwater, spouse: "Sam", children: "Ann"))
  is_ticked = each(false, true)
  if is_ticked { tab.click("Pay in whole dollars") }
  expect not tab.is_visible(line)

  tab.set_printing(true)
  expect tab.is_visible(line) == is_ticked and not tab.screen().contains("Pay in whole dollars")
  expect shares(tab)[0] == if is_ticked { "Sam 1/3 $66,667" } else { "Sam 1/3 $66,666.67" }
  expect_no_controls(tab)
}

type Doing = nothing | sorting | picking | changing | reopening

test "no control is printed, whatever the visitor was doing" {
  set_time_limit(120s)
  tab = large_family()
  match Doing.all[each(0..5)] {
    :nothing => {}
    :sorting => tab.click("Heir")
    :picking => tab.click(css(".kin[aria-label^='Cat,']"))
    :changing => tab.click("Change Children")
    :reopening => {
      tab.click("New estate")
      tab.click("Undo")
      expect tab.is_visible("Reopen")
    }
  }

  headings: List<Text> = ["Heir", "Share of estate", "Amount", "Why"]
  expect tab.texts(css(".shares th")) == headings and tab.is_visible("Rules that apply")
  tab.set_printing(true)
  expect_no_controls(tab)
  expect tab.texts(css(".shares th")) == headings
  expect tab.texts(css(".code-panel header p")) == ["Aldermoor"]
}

test "a tree that's zoomed in is printed whole" {
  tab = large_family()
  tab.click("Zoom in")
  wait(1s)
  expect not is_in_frame(tab, "Ann")
  tab.set_printing(true)
  expect is_in_frame(tab, "Ann")
}

test "a wide tree that opened zoomed in is printed whole, without the note that there's more" {
  set_time_limit(120s)
  tab = resume_at(with_grandchildren(11), each(360, 1280))
  expect not is_in_frame(tab, "G10") and tab.is_visible(more_tree)
  tab.set_printing(true)
  wait(1s)
  expect ["Pat", "G0", "G10"].all(name => is_in_frame(tab, name)) and not tab.is_visible(more_tree)
}

test "every card is printed, however wide the tree and wherever it has been moved" {
  count = each(1, 40)
  tab = resume(with_many_children(count))
  for _ in 0..each(0, 3) { tab.press_in("Zoom in on the tree", "+") }
  tab.press_in("Zoom in on the tree", each("left", "down"))
  tab.set_printing(true)
  for name in ["Pat", "Sam", "C0", "C{count - 1}"] { expect is_in_frame(tab, name) }
}

test "on paper the title and the tree fit one sheet, and the tree only shrinks as far as that takes" {
  set_time_limit(120s)
  (depth, breadth) = each((1, 1), (3, 1), (6, 1), (6, 12), (30, 1))
  var estate = estate_of(900_000, :corrow, spouse: "Sam", children: "Ann, H0+")
  estate.deceased = "Pat" + " Wilhelmina".repeat(each(0, 25))
  for at in 1..depth { list_children(edit estate.family, "H{at - 1}", "H{at}+") }
  list_children(edit estate.family, "H{depth - 1}", "Zoe? " + "Kit ".repeat(breadth))
  tab = resume(completed(estate))
  tab.set_printing(true)

  // In pixels, these are inside the margins of A4, of Letter, and of Letter with margins of an
  // inch.
  for (short, long) in [(718, 1046), (739, 979), (624, 864)] {
    for (width, height) in [(short, long), (long, short)] {
      tab.resize(width, height)
      (frame, last) =
        (tab.bounding_box(css(".zoomable-frame")), tab.bounding_box(css("figcaption")))
      foot = last.y + last.height
      expect tab.bounding_box(css(".masthead")).y == 0.0 and foot <= F64(height)

      drawn = tab.bounding_boxes(css(".kin"))
      expect drawn.all(box => frame.y <= box.y and box.y + box.height <= frame.y + frame.height)
      expect frame.y + frame.height <= last.y + 1.0

      right = drawn.map(box => box.x + box.width).max() else 0.0
      is_full_size = tab.bounding_box(css(".tone-deceased .face")).width >= F64(card_width)
      expect is_full_size or right > F64(width - 40) or foot > F64(height - 20)
    }
  }
}
