// What a visitor does, for the page tests.
import json { Json }
import test_tabs { BrowserTab, css, open_tab, wait }
import ./chart/opening { Frame }
import ./ruler { Ruler }
import ./rules/estate { Estate }
import ./rules/helpers { read_names }

pub const more_tree = "There's more of the tree. Drag it, or zoom out."

// With this the tree opens whole, and a test can run in the simulated browser, which has no layout.
pub data NoRuler {}

pub NoRuler is Ruler {
  fn measure(self, _selector: Str) -> Frame? { none }
}

pub fn begin(amount: Str, code: Str) -> BrowserTab {
  tab = open_tab("/")
  tab.type("Who has died?", "Pat")
  tab.type("What is the estate worth?", amount)
  tab.click(code)
  tab.click("Begin the interview")
  tab
}

// Comes back to an estate that was entered earlier.
pub fn resume(estate: Estate) -> BrowserTab {
  tab = open_tab("/")
  save(tab, estate)
  tab
}

// Comes back to an estate in a window of this width, and lets the tree fit itself to that.
pub fn resume_at(estate: Estate, width: Int) -> BrowserTab {
  tab = open_tab("/")
  tab.resize(width, 800)
  save(tab, estate)
  wait(1s)
  tab
}

// The page hears this as another tab's doing.
pub fn save(tab: BrowserTab, estate: Estate) {
  tab.store(:local, "desk", "\{\"open\":{json.encode(estate)}\}")
}

data Saved { open: Estate }
Saved is Json

pub fn saved_estate(tab: BrowserTab) -> Estate {
  json.decode<Saved>(tab.stored(:local, "desk") else "").open
}

pub fn problems(tab: BrowserTab) -> List<Text> { tab.texts(css(".problem")) }

pub fn question(tab: BrowserTab) -> Text { tab.texts(css(".question h2")).join("") }

pub fn answers(tab: BrowserTab) -> List<Text> { tab.texts(css(".answers li p")) }

// Answers with a line such as "Ann, Ben+, Cat?", as `read_names` reads it.
pub fn name_them(tab: BrowserTab, member: Str, names: Str) {
  (entries, is_open) = read_names(names)
  if is_open { tab.click("There may be others") }
  for at, entry in entries {
    title = "{member} {at + 1}"
    if at > 0 { tab.click("Add a {member}") }
    tab.type("Name of {title}", entry.name)
    if entry.fate != :living { tab.click("{entry.fate.label}: {title}") }
  }

  tab.click("Continue")
}

// What each card of the tree says, line by line.
pub fn cards(tab: BrowserTab) -> List<Text> {
  lines = tab.texts(css(".kin > text"))
  lines.chunks(4).list().map(card => card.filter(line => not line.is_empty()).join(" | "))
}

pub fn card(name: Str) -> Text { css(".kin[aria-label^='{name},']") }

pub fn is_in_frame(tab: BrowserTab, name: Str) -> Bool {
  (frame, box) = (tab.bounding_box(css(".zoomable-frame")), tab.bounding_box(card(name)))
  frame.x <= box.x
    and box.x + box.width <= frame.x + frame.width
    and frame.y <= box.y
    and box.y + box.height <= frame.y + frame.height
}

pub fn shares(tab: BrowserTab) -> List<Text> {
  cells = tab.texts(css(".shares :is(.who strong, .fraction, .amount)"))
  cells.chunks(3).list().map(row => row.join(" "))
}

pub fn whys(tab: BrowserTab) -> List<Text> { tab.texts(css(".shares .why")) }

// Each release's condition, followed by what it pays.
pub fn shown_releases(tab: BrowserTab) -> List<Text> { tab.texts(css(".releases li")) }

pub fn compared(tab: BrowserTab) -> List<Text> {
  tab.texts(css(".other-codes :is(strong, .compared)")).chunks(5).list().map(row => row.join(" | "))
}

// Sam has $150,000 and half the rest. The children's $165,000 and Ann's gift of $15,000 make three
// parts of $60,000. Ben's goes to his children, and Cat's waits.
pub fn large_family() -> BrowserTab {
  tab = begin("480,000", "Aldermoor")
  name_them(tab, "spouse", "Sam")
  name_them(tab, "child", "Ann, Ben+, Cat?, Dan+")
  name_them(tab, "child", "Eve, Fay")
  tab.click("No children")
  wait(1s)
  tab.click("No children")
  tab.type("Gift to Ann", "15,000")
  tab.click("Continue")
  tab
}
