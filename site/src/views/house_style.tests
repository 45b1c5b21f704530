import test_tabs { css, open_tab }
import ../helpers {
  download_both, exported, open_with, paste_index, pick, rows, set_casing, set_layout,
}

with test_tabs

const nine_entries =
  "coal, 9|fuel|  oil, 4|  peat, 8|lamps, 3, *72*. See also towers|  gas, 6. See also coal|"
    + "  paraffin. See fuel: oil|  wicks, 74–75|towers, 2"

const run_in_text = "coal, 9|fuel: oil, 4; peat, 8|lamps, 3, *72*; gas, 6 (see also coal); "
  + "paraffin (see fuel: oil); wicks, 74–75. See also towers|towers, 2"

test "the proof, the count and the exports follow the layout" {
  set_time_limit(120s)
  tab = open_with(nine_entries)
  set_layout(tab, "Run in")
  expect exported(tab) == run_in_text
  files = download_both(tab)
  expect files[0].text() == tab.copied()
  expect files[1].text().count(`\par` + "\n") == 4
  expect files[1].text().contains(`gas, 6 ({\i see also} coal); paraffin ({\i see} fuel: oil);`)

  tab.click("Proof")
  expect tab.is_visible("9 entries · 6 lines")
  expect tab.texts(css(".line > span")) == [
    "coal, 9",
    "fuel: oil, 4; peat, 8",
    "lamps, 3, 72; gas, 6 (see also coal);",
    "paraffin (see fuel: oil); wicks,",
    "74–75. See also towers",
    "towers, 2",
  ]
  expect tab.texts(css(".line > span[style*='2em']"))
    == ["paraffin (see fuel: oil); wicks,", "74–75. See also towers"]
}

test "the outline and Changes don't follow the layout, and pasting doesn't change it" {
  set_time_limit(120s)
  tab = open_with(nine_entries)
  indented_rows = rows(tab)
  set_layout(tab, "Run in")
  expect rows(tab) == indented_rows and indented_rows.size == 9
  for text in [run_in_text, nine_entries] {
    paste_index(tab, text)
    expect rows(tab) == indented_rows and tab.is_visible("9 entries · 6 lines")
  }

  tab.click("Changes")
  tab.click("Include what the page sorted, joined and reworded by itself")
  expect tab.is_visible("Nothing has been changed yet.")
}

test "pasting a run-in index leaves the layout indented" {
  expect exported(open_with(run_in_text)) == nine_entries
}

test "a style that was saved with no layout opens as Indented" {
  tab = open_tab("/")
  saved = `{"alphabet":"word_by_word","elision":"full","column_width":200,"longest_string":6}`
  tab.store(:local, "style", saved)
  tab.reload()
  expect tab.is_visible("74 entries · 74 lines") and rows(tab)[0] == "acetylene, 171–174, 173f"
}

test "the sample is printed with capitals and shown as typed, until As typed is chosen again" {
  set_time_limit(240s)
  tab = open_tab("/")
  (at_first, queries) = (exported(tab), tab.texts(css(".margin .slip")))
  set_casing(tab, "Capitalized")
  text = exported(tab)
  expect text.starts_with(
    "Acetylene, 171–74, 173f|Alexandria. See Pharos (Alexandria)|Argand, Aimé, 71–73, *72*|"
      + "Beacons. See Seamarks|"
  )
  expect text.contains("|Foghorns. See fog signal|") and text.contains("|Wages. See Keepers: pay|")
  expect rows(tab)[0] == "acetylene, 171–74, 173f"
  expect queries.size == 9 and tab.texts(css(".margin .slip")) == queries
  tab.click("Proof")
  expect tab.texts(css(".line > span"))[0] == "Acetylene, 171–74, 173f"
  tab.click("Changes")
  expect tab.is_visible("Nothing has been changed yet.")

  tab.reload()
  expect exported(tab) == text
  set_casing(tab, "As typed")
  expect exported(tab) == at_first
}

test "both downloads have the capitals in either layout, and pasting doesn't change the choice" {
  set_time_limit(120s)
  tab = open_tab("/")
  set_casing(tab, "Capitalized")
  paste_index(
    tab,
    "fuel|  oil, 4|lamps, 3. See also fuel: oil; specific lamps|  gas, 6. See also towers|"
      + "towers, 2|wax. See candles",
  )
  (layout, text) = each(
    (
      "Indented",
      "Fuel|  oil, 4|Lamps, 3. See also Fuel: oil; specific lamps|  gas, 6. See also Towers|"
        + "Towers, 2|Wax. See candles",
    ),
    (
      "Run in",
      "Fuel: oil, 4|Lamps, 3; gas, 6 (see also Towers). See also Fuel: oil; specific lamps|"
        + "Towers, 2|Wax. See candles",
    ),
  )
  set_layout(tab, layout)
  expect exported(tab) == text
  files = download_both(tab)
  expect files[0].text() == tab.copied()
  paragraphs = files[1].text().lines().filter_map(line => {
    words = try line.cut_text(`\fi-480 `).1
    words.replace(`{\i `, "").replace(`}`, "").replace(`\par`, "")
  })

  expect paragraphs.join("|") == text.replace("  ", "")
}

test "a name gets its capital once it's no longer spelled like another" {
  set_time_limit(120s)
  tab = open_with("China, 9|china, 3|porcelain. See china")
  set_casing(tab, "Capitalized")
  expect exported(tab) == "China, 9|china, 3|Porcelain. See china"
  pick(tab, "china, 3")
  tab.type("Heading", "china clay")
  tab.click("Save")
  expect exported(tab) == "China, 9|China clay, 3|Porcelain. See China clay"
}

test "a subheading that's promoted gets a capital, but not on its card or in Changes" {
  set_time_limit(120s)
  tab = open_with("lamps, 3|  oil, 4|  wicks, 5|light. See lamps: oil")
  set_casing(tab, "Capitalized")
  pick(tab, "oil, 4")
  tab.click("Promote")
  expect exported(tab) == "Lamps, 3|  wicks, 5|Light. See Oil|Oil, 4"
  expect tab.value("Heading") == "oil" and tab.texts(css(".index-card h2")) == ["oil"]
  tab.click("Changes")
  expect tab.has_text(css(".changes"), "light. See oil")
}

test "a style that was saved before the capitals opens As typed, and keeps its layout" {
  tab = open_with("fuel|  oil, 4")
  saved = `{"alphabet":"word_by_word","elision":"chicago","column_width":40,"longest_string":6,`
    + `"layout":"run_in"}`
  tab.store(:local, "style", saved)
  tab.reload()
  expect exported(tab) == "fuel: oil, 4"
  tab.click("House style")
  expect tab.value("Main headings") == "as_typed"
}
