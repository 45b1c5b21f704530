import test_tabs { BrowserTab, css, open_tab, role }

// Opens the page, and pastes in an index that has "|" between its lines.
pub fn open_with(index: Str) -> BrowserTab {
  tab = open_tab("/")
  tab.click(role(:button, "Paste an index"))
  tab.paste("Text of the index", index.replace("|", "\n"))
  tab.click(css("dialog .primary"))
  tab
}

// The outline's rows, as far down as they're drawn.
pub fn rows(tab: BrowserTab) -> List<Text> { tab.texts(css(".entries .entry")) }

// The names that are drawn at each of the outline's first three levels.
pub fn levels(tab: BrowserTab) -> List<List<Text>> {
  List.filled_by(3, depth => tab.texts(css("[role=treeitem][aria-level='{depth + 1}'] .name")))
}

// Selects the row that has this whole text.
pub fn pick(tab: BrowserTab, row: Str) { tab.click(css(".entries .entry", text: row)) }

// Answers the dialog that asks for a heading.
pub fn choose(tab: BrowserTab, title: Str) {
  tab.type("Find a heading", title)
  tab.press_in("Find a heading", "enter")
}

pub fn set_layout(tab: BrowserTab, label: Str) { set_style(tab, "Layout", label) }

pub fn set_casing(tab: BrowserTab, label: Str) { set_style(tab, "Main headings", label) }

fn set_style(tab: BrowserTab, field: Str, label: Str) {
  tab.click("House style")
  tab.type(field, label)
  tab.press("escape")
}

// The text that Export copies, with "|" between its lines.
pub fn exported(tab: BrowserTab) -> Text {
  tab.click("Export")
  tab.click("Copy as text")
  (tab.copied() else "").trim_end().replace("\n", "|")
}
