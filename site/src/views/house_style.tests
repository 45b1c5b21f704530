import test_tabs { css, open_tab, role }
import ../helpers { exported, open_with, rows, set_layout }

with test_tabs

const nine_entries =
  "coal, 9|fuel|  oil, 4|  peat, 8|lamps, 3, *72*. See also towers|  gas, 6. See also coal|"
    + "  paraffin. See fuel: oil|  wicks, 74–75|towers, 2"

const run_in_text = "coal, 9|fuel: oil, 4; peat, 8|lamps, 3, *72*; gas, 6 (see also coal); "
  + "paraffin (see fuel: oil); wicks, 74–75. See also towers|towers, 2"

test "the proof, the count and the exports follow the layout" {
  set_time_limit(120s)
  tab = open_with(nine_entries)
  set_layout(tab, "Run in")
  expect exported(tab) == run_in_text
  for choice in ["Download as text", "Download with italics (RTF)"] {
    tab.click("Export")
    tab.click(choice)
  }

  files = tab.downloads()
  expect files[0].text() == tab.copied()
  expect files[1].text().count(`\par` + "\n") == 4
  expect files[1].text().contains(`gas, 6 ({\i see also} coal); paraffin ({\i see} fuel: oil);`)

  tab.click("Proof")
  expect tab.is_visible("9 entries · 6 lines")
  expect tab.texts(css(".line > span")) == [
    "coal, 9",
    "fuel: oil, 4; peat, 8",
    "lamps, 3, 72; gas, 6 (see also coal);",
    "paraffin (see fuel: oil); wicks,",
    "74–75. See also towers",
    "towers, 2",
  ]
  expect tab.texts(css(".line > span[style*='2em']"))
    == ["paraffin (see fuel: oil); wicks,", "74–75. See also towers"]
}

test "the outline and Changes don't follow the layout, and pasting doesn't change it" {
  set_time_limit(120s)
  tab = open_with(nine_entries)
  indented_rows = rows(tab)
  set_layout(tab, "Run in")
  expect rows(tab) == indented_rows and indented_rows.size == 9
  for text in [run_in_text, nine_entries] {
    tab.click(role(:button, "Paste an index"))
    tab.paste("Text of the index", text.replace("|", "\n"))
    tab.click(css("dialog .primary"))
    expect rows(tab) == indented_rows and tab.is_visible("9 entries · 6 lines")
  }

  tab.click("Changes")
  tab.click("Include what the page sorted, joined and reworded by itself")
  expect tab.is_visible("Nothing has been changed yet.")
}

test "pasting a run-in index leaves the layout indented" {
  expect exported(open_with(run_in_text)) == nine_entries
}

test "a style that was saved with no layout opens as Indented" {
  tab = open_tab("/")
  saved = `{"alphabet":"word_by_word","elision":"full","column_width":200,"longest_string":6}`
  tab.store(:local, "style", saved)
  tab.reload()
  expect tab.is_visible("74 entries · 74 lines") and rows(tab)[0] == "acetylene, 171–174, 173f"
}
