import test_tabs { BrowserTab, css }

// The outline's rows, as far down as they're drawn.
pub fn rows(tab: BrowserTab) -> List<Text> { tab.texts(css(".entry")) }
