import test_tabs { BrowserTab, TestFile, css, open_tab, role }
import ./rules/helpers { on_one_line, with_line_breaks }

// Opens the page, and pastes in an index that has "|" between its lines.
pub fn open_with(index: Str) -> BrowserTab {
  tab = open_tab("/")
  paste_index(tab, index)
  tab
}

// Opens the page as far as the dialog for pasting.
pub fn open_paste_dialog() -> BrowserTab {
  tab = open_tab("/")
  tab.click("Paste an index")
  tab
}

// Pastes into that dialog, and leaves it open.
pub fn paste(tab: BrowserTab, index: Str, html: Str = "") {
  tab.paste("Text of the index", with_line_breaks(index), html: html)
}

// Puts another index on the desk.
pub fn paste_index(tab: BrowserTab, index: Str, html: Str = "") {
  tab.click(role(:button, "Paste an index"))
  paste(tab, index, html: html)
  tab.click(css("dialog .primary"))
}

// The outline's rows, as far down as they're drawn.
pub fn rows(tab: BrowserTab) -> List<Text> { tab.texts(css(".entries .entry")) }

// The names that are drawn at each of the outline's first three levels.
pub fn levels(tab: BrowserTab) -> List<List<Text>> {
  List.filled_by(3, depth => tab.texts(css("[role=treeitem][aria-level='{depth + 1}'] .name")))
}

// Selects the row that has this whole text.
pub fn pick(tab: BrowserTab, row: Str) { tab.click(css(".entries .entry", text: row)) }

// Answers the dialog that asks for a heading.
pub fn choose(tab: BrowserTab, title: Str) {
  tab.type("Find a heading", title)
  tab.press_in("Find a heading", "enter")
}

pub fn set_layout(tab: BrowserTab, label: Str) { set_style(tab, "Layout", label) }

pub fn set_casing(tab: BrowserTab, label: Str) { set_style(tab, "Main headings", label) }

pub fn set_style(tab: BrowserTab, field: Str, label: Str) {
  tab.click("House style")
  tab.type(field, label)
  tab.press("escape")
}

// The text that Export copies, with "|" between its lines.
pub fn exported(tab: BrowserTab) -> Text {
  tab.click("Export")
  tab.click("Copy as text")
  on_one_line(tab.copied() else "")
}

// Downloads the text and then the RTF, and returns all that the tab has downloaded.
pub fn download_both(tab: BrowserTab) -> List<TestFile> {
  for choice in ["Download as text", "Download with italics (RTF)"] {
    tab.click("Export")
    tab.click(choice)
  }

  tab.downloads()
}
