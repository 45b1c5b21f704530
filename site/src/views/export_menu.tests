import test_tabs { css }
import ../helpers { choose, download_both, open_with, pick, rows, set_style }
import ../rules/locators { Elision }

with test_tabs

test "the whole index is exported, even during a search" {
  tab = open_with("lamps|  oil, *4*|fuel, see lamps")
  tab.type("Search", "oil")
  tab.click("Export")
  tab.click("Copy as text")
  expect tab.copied() == "fuel. See lamps\nlamps\n  oil, *4*\n"
  files = download_both(tab)
  expect files.map(file => file.name) == ["index.txt", "index.rtf"]
  expect tab.copied() == files[0].text()
  expect files[1].text().lines()[1..] == [
    `\pard\li480\fi-480 fuel. {\i See} lamps\par`,
    `\pard\li480\fi-480 lamps\par`,
    `\pard\li720\fi-480 oil, {\i 4}\par`,
    `}`,
  ]
}

test "the outline, the proof and both exports agree on the order" {
  tab = open_with("Leo IX, 7n12, 7n2|Rome. See and names of popes; Leo IX; Leo V|Leo V, 3")
  lines: List<Text> = [
    "Leo V, 3",
    "Leo IX, 7n2, 7n12",
    "Rome. See Leo V; Leo IX; and names of popes",
  ]
  expect rows(tab) == lines
  tab.click("Proof")
  expect tab.texts(css(".line > span")).join(" ") == lines.join(" ")
  files = download_both(tab)
  expect files[0].text() == lines.join("\n") + "\n"
  expect files[1].text().lines()[1..4].map(line => Text(line))
    == lines.map(line => `\pard\li480\fi-480 ` + line.replace("See", `{\i See}`) + `\par`)
}

test "pages that are marked with an asterisk keep it, on the page and in the RTF" {
  tab = open_with("fog, 45*, 46, 47*")
  expect rows(tab) == ["fog, 45*, 46, 47*"] and tab.count(css(".entries i")) == 0
  expect download_both(tab)[1].text().lines()[1] == `\pard\li480\fi-480 fog, 45*, 46, 47*\par`
}

test "tables that are numbered by chapter are merged, shown and exported as typed" {
  set_time_limit(120s)
  tab = open_with(
    "tides, table 12-5, fig. 3-12, table 12-3, fig. 3-4|waves, table 12-3, fig. 4.10, fig. 4.2"
  )
  expect tab.is_visible("No queries are left.")
  pick(tab, "waves, fig. 4.2, fig. 4.10, table 12-3")
  tab.click("Merge into…")
  choose(tab, "tides")
  set_style(tab, "Page ranges", each(Elision.all).label)

  line = "tides, fig. 3-4, fig. 3-12, fig. 4.2, fig. 4.10, table 12-3, table 12-5"
  expect rows(tab) == [line]
  tab.click("Proof")
  expect tab.texts(css(".line > span")).join(" ") == line
  files = download_both(tab)
  expect files[0].text() == "{line}\n"
  expect files[1].text().lines()[1] == `\pard\li480\fi-480 ` + line + `\par`
  tab.click("Changes")
  expect tab.texts(css(".audit")) == ["Every page that was read is still cited, with its mark."]
}
