// What takes a real screen, where the page can measure itself: how the tree opens, zooms and fits.
import test_tabs { BrowserTab, css, wait }
import ./chart/layout { card_width }
import ./rules/helpers {
  completed, estate_of, list, list_children, with_grandchildren, with_many_children,
}
import ./visitor { begin, card, is_in_frame, large_family, more_tree, name_them, resume, resume_at }

with test_tabs

// A card's box takes in its outline, which is this wide in family_tree.css.
const outline = 1.25

// In pixels on the screen. A name is scaled just as its card is.
fn name_size(tab: BrowserTab, name: Str) -> F64 {
  size = tab.attribute(css(".kin[aria-label^='{name},'] .name"), "font-size") else ""
  (size.to_float() else panic("a name has a size"))
    * tab.bounding_box(css(".tone-deceased .face")).width / (F64(card_width) + outline)
}

test "a wide tree opens readable, at the person who died, and can still be shown whole" {
  set_time_limit(120s)
  tab = resume_at(with_grandchildren(11), each(360, 1280))
  expect name_size(tab, "G0") >= 11.0 and is_in_frame(tab, "Pat")
  expect not is_in_frame(tab, "G10") and tab.is_visible(more_tree)
  expect not tab.overflows_horizontally(css("html"))

  tab.click("Show all")
  wait(1s)
  expect ["Pat", "G0", "G10"].all(name => is_in_frame(tab, name)) and not tab.is_visible(more_tree)
}

test "a tree that can be read whole opens whole, until the window narrows" {
  tab = resume_at(with_grandchildren(6), 1280)
  expect name_size(tab, "G0") >= 11.0 and is_in_frame(tab, "G5") and not tab.is_visible(more_tree)
  tab.resize(700, 800)
  wait(1s)
  expect name_size(tab, "G0") >= 11.0 and tab.is_visible(more_tree)
}

test "a long name can be read too, and the start is found at the edge of a deep tree" {
  name = "Wilhelmina-Cunningham-Abernathy"
  var estate = estate_of(900_000, :brackwater)
  list(edit estate.family, :parents, name)
  list(edit estate.family, :siblings, "H0+ " + List.filled_by(40, at => "S{at}").join(" "))
  for depth in 0..6 {
    list_children(edit estate.family, "H{depth}", "K{depth} H{depth + 1}+")
  }

  tab = resume_at(completed(estate), 360)
  expect name_size(tab, name) >= 11.0 and is_in_frame(tab, "Pat")
}

test "the tree stays readable as it grows, unless the visitor has chosen to see it all" {
  set_time_limit(120s)
  tab = begin("900", "Corrow")
  tab.resize(360, 800)
  tab.click("Not married")
  name_them(tab, "child", "Ann, Ben, Cy, Di, Ed+")
  wait(1s)
  expect name_size(tab, "Ann") >= 11.0

  tab.click("Show all")
  name_them(tab, "child", "Fay, Gus")
  wait(1s)
  expect is_in_frame(tab, "Ann") and is_in_frame(tab, "Gus")
}

test "a card that's reached by Tab is brought into the frame" {
  tab = resume_at(with_grandchildren(11), 360)
  tab.press_in(card("G9"), "tab")
  wait(1s)
  expect tab.is_focused(card("G10")) and is_in_frame(tab, "G10")
}

test "a tree of any width can be zoomed on a phone until its cards are their full size" {
  tab = resume(with_many_children(each(1, 15, 25, 40, 120)))
  tab.resize(360, 800)
  for _ in 0..12 { tab.press_in("Zoom in on the tree", "+") }
  wait(1s)
  expect tab.bounding_box(css(".tone-deceased .face")).width >= F64(card_width)
}

test "long names and large figures fit their cards, and the page fits a phone" {
  tab = begin("987,654,321,098.77", "Corrow")
  tab.resize(360, 800)
  name_them(tab, "spouse", "WILHELMINA-WOOLMAN-MOWBRAY-WHITWORTH")
  expect not tab.overflows_horizontally(css("html"))
  name_them(tab, "child", "Ann, Ben?, Cat")
  tab.click("No children")
  expect not tab.overflows_horizontally(css("html"))

  spouse = ".kin[aria-label^=WILHELMINA]"
  face_width = tab.bounding_box(css("{spouse} .face")).width
  for line in ["name", "figure", "caption"] {
    expect tab.bounding_box(css("{spouse} .{line}")).width < face_width
  }
}

test "random clicking and typing breaks nothing" {
  set_time_limit(120s)
  large_family().run_random_steps(40)
}
