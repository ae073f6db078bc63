// What a visitor does, for the page tests.
import test_tabs { BrowserTab, css, open_tab }

pub fn begin(amount: Str, code: Str) -> BrowserTab {
  tab = open_tab("/")
  tab.type("Who has died?", "Pat")
  tab.type("What is the estate worth?", amount)
  tab.click(code)
  tab.click("Begin the interview")
  tab
}

pub fn problems(tab: BrowserTab) -> List<Text> { tab.texts(css(".problem")) }
