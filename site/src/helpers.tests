import test_tabs { BrowserTab, css, open_tab }

pub fn open_example(label: Str) -> BrowserTab {
  tab = open_tab("/")
  tab.click("Days")
  tab.click(label)
  tab
}

pub fn text_of(tab: BrowserTab, selector: Str) -> Text { tab.texts(css(selector)).join(" | ") }

pub fn position(tab: BrowserTab) -> Text { text_of(tab, ".position") }

pub fn path(tab: BrowserTab, selector: Str) -> Text { tab.attribute(css(selector), "d") else "" }
