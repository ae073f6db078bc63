// What takes a real screen, where the page can measure itself: how the tree opens, zooms and fits.
import test_tabs { BrowserTab, css, open_tab, wait }
import ./chart/layout { card_width }
import ./rules/estate { Estate }
import ./rules/helpers { completed, estate_of, list, list_children }
import ./visitor { begin, card, is_in_frame, large_family, name_them, resume, save }

with test_tabs

const note = "There's more of the tree. Drag it, or zoom out."

fn with_grandchildren(count: Size) -> Estate {
  var estate = estate_of(900_000, :corrow, spouse: "Sam", children: "Ann, Ben+")
  list_children(edit estate.family, "Ben", List.filled_by(count, at => "G{at}").join(" "))
  estate
}

fn opened(estate: Estate, width: Int) -> BrowserTab {
  tab = open_tab("/")
  tab.resize(width, 800)
  save(tab, estate)
  wait(1s)
  tab
}

// In pixels on the screen. A card is 152 wide when its text is at full size.
fn name_size(tab: BrowserTab, name: Str) -> F64 {
  size = tab.attribute(css(".kin[aria-label^='{name},'] .name"), "font-size") else ""
  (size.to_float() else panic("a name has a size"))
    * tab.bounding_box(css(".tone-deceased .face")).width / 153.25
}

test "a wide tree opens readable, at the person who died, and can still be shown whole" {
  set_time_limit(120s)
  tab = opened(with_grandchildren(11), each(360, 1280))
  expect name_size(tab, "G0") >= 11.0 and is_in_frame(tab, "Pat")
  expect not is_in_frame(tab, "G10") and tab.is_visible(note)
  expect not tab.overflows_horizontally(css("html"))

  if each(false, true) { tab.set_printing(true) } else { tab.click("Show all") }
  wait(1s)
  expect ["Pat", "G0", "G10"].all(name => is_in_frame(tab, name)) and not tab.is_visible(note)
}

test "a tree that can be read whole opens whole, until the window narrows" {
  tab = opened(with_grandchildren(6), 1280)
  expect name_size(tab, "G0") >= 11.0 and is_in_frame(tab, "G5") and not tab.is_visible(note)
  tab.resize(700, 800)
  wait(1s)
  expect name_size(tab, "G0") >= 11.0 and tab.is_visible(note)
}

test "a long name can be read too, and the start is found at the edge of a deep tree" {
  name = "Wilhelmina-Cunningham-Abernathy"
  var estate = estate_of(900_000, :brackwater)
  list(edit estate.family, :parents, name)
  list(edit estate.family, :siblings, "H0+ " + List.filled_by(40, at => "S{at}").join(" "))
  for depth in 0..6 {
    list_children(edit estate.family, "H{depth}", "K{depth} H{depth + 1}+")
  }

  tab = opened(completed(estate), 360)
  expect name_size(tab, name) >= 11.0 and is_in_frame(tab, "Pat")
}

test "the tree stays readable as it grows, unless the visitor has chosen to see it all" {
  set_time_limit(120s)
  tab = begin("900", "Corrow")
  tab.resize(360, 800)
  tab.click("Not married")
  name_them(tab, "child", "Ann, Ben, Cy, Di, Ed+")
  wait(1s)
  expect name_size(tab, "Ann") >= 11.0

  tab.click("Show all")
  name_them(tab, "child", "Fay, Gus")
  wait(1s)
  expect is_in_frame(tab, "Ann") and is_in_frame(tab, "Gus")
}

test "a card that's reached by Tab is brought into the frame" {
  tab = opened(with_grandchildren(11), 360)
  tab.press_in(card("G9"), "tab")
  wait(1s)
  expect tab.is_focused(card("G10")) and is_in_frame(tab, "G10")
}

test "a tree that's zoomed in is printed whole" {
  tab = large_family()
  tab.click("Zoom in")
  wait(1s)
  expect not is_in_frame(tab, "Ann")
  tab.set_printing(true)
  expect is_in_frame(tab, "Ann")
}

fn with_children(count: Size) -> BrowserTab {
  children = List.filled_by(count, at => "C{at}").join(" ")
  resume(estate_of(900_000, :corrow, spouse: "Sam", children: children))
}

test "every card is printed, however wide the tree and wherever it has been moved" {
  count = each(1, 40)
  tab = with_children(count)
  for _ in 0..each(0, 3) { tab.press_in("Zoom in on the tree", "+") }
  tab.press_in("Zoom in on the tree", each("left", "down"))
  tab.set_printing(true)
  for name in ["Pat", "Sam", "C0", "C{count - 1}"] { expect is_in_frame(tab, name) }
}

test "on paper the title and the tree fit one sheet, and the tree only shrinks as far as that takes" {
  set_time_limit(120s)
  (depth, breadth) = each((1, 1), (3, 1), (6, 1), (6, 12), (30, 1))
  var estate = estate_of(900_000, :corrow, spouse: "Sam", children: "Ann, H0+")
  estate.deceased = "Pat" + " Wilhelmina".repeat(each(0, 25))
  for at in 1..depth { list_children(edit estate.family, "H{at - 1}", "H{at}+") }
  list_children(edit estate.family, "H{depth - 1}", "Zoe? " + "Kit ".repeat(breadth))
  tab = resume(completed(estate))
  tab.set_printing(true)

  // In pixels, these are inside the margins of A4, of Letter, and of Letter with margins of an
  // inch.
  for (short, long) in [(718, 1046), (739, 979), (624, 864)] {
    for (width, height) in [(short, long), (long, short)] {
      tab.resize(width, height)
      (frame, last) =
        (tab.bounding_box(css(".zoomable-frame")), tab.bounding_box(css("figcaption")))
      foot = last.y + last.height
      expect tab.bounding_box(css(".masthead")).y == 0.0 and foot <= F64(height)

      drawn = tab.bounding_boxes(css(".kin"))
      expect drawn.all(box => frame.y <= box.y and box.y + box.height <= frame.y + frame.height)
      expect frame.y + frame.height <= last.y + 1.0

      right = drawn.map(box => box.x + box.width).max() else 0.0
      is_full_size = tab.bounding_box(css(".tone-deceased .face")).width >= F64(card_width)
      expect is_full_size or right > F64(width - 40) or foot > F64(height - 20)
    }
  }
}

// How wide a card is on a phone, once the tree is zoomed in as far as it goes.
fn largest_card(tab: BrowserTab) -> F64 {
  tab.resize(360, 800)
  for _ in 0..12 { tab.press_in("Zoom in on the tree", "+") }
  wait(1s)
  tab.bounding_box(css(".tone-deceased .face")).width
}

test "a tree forty cards wide can be read on a phone" {
  expect largest_card(with_children(40)) >= F64(card_width)
}

test "a tree of any width can be zoomed until its cards are their full size" {
  expect largest_card(with_children(each(1, 15, 25, 120))) >= F64(card_width)
}

test "long names and large figures fit their cards, and the page fits a phone" {
  tab = begin("987,654,321,098.77", "Corrow")
  tab.resize(360, 800)
  name_them(tab, "spouse", "WILHELMINA-WOOLMAN-MOWBRAY-WHITWORTH")
  expect not tab.overflows_horizontally(css("html"))
  name_them(tab, "child", "Ann, Ben?, Cat")
  tab.click("No children")
  expect not tab.overflows_horizontally(css("html"))

  spouse = ".kin[aria-label^=WILHELMINA]"
  face_width = tab.bounding_box(css("{spouse} .face")).width
  for line in ["name", "figure", "caption"] {
    expect tab.bounding_box(css("{spouse} .{line}")).width < face_width
  }
}

test "random clicking and typing breaks nothing" {
  set_time_limit(120s)
  large_family().run_random_steps(40)
}
