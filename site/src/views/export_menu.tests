import test_tabs { css }
import ../helpers { open_with, rows }

test "the whole index is exported, even during a search" with test_tabs {
  tab = open_with("lamps|  oil, *4*|fuel, see lamps")
  tab.type("Search", "oil")
  for choice in ["Copy as text", "Download as text", "Download with italics (RTF)"] {
    tab.click("Export")
    tab.click(choice)
  }

  expect tab.copied() == "fuel. See lamps\nlamps\n  oil, *4*\n"
  files = tab.downloads()
  expect files.map(file => file.name) == ["index.txt", "index.rtf"]
  expect tab.copied() == files[0].text()
  expect files[1].text().lines()[1..] == [
    `\pard\li480\fi-480 fuel. {\i See} lamps\par`,
    `\pard\li480\fi-480 lamps\par`,
    `\pard\li720\fi-480 oil, {\i 4}\par`,
    `}`,
  ]
}

test "the outline, the proof and both exports agree on the order" with test_tabs {
  tab = open_with("Leo IX, 7n12, 7n2|Rome. See and names of popes; Leo IX; Leo V|Leo V, 3")
  lines: List<Text> = [
    "Leo V, 3",
    "Leo IX, 7n2, 7n12",
    "Rome. See Leo V; Leo IX; and names of popes",
  ]
  expect rows(tab) == lines
  tab.click("Proof")
  expect tab.texts(css(".line > span")).join(" ") == lines.join(" ")
  for choice in ["Download as text", "Download with italics (RTF)"] {
    tab.click("Export")
    tab.click(choice)
  }

  files = tab.downloads()
  expect files[0].text() == lines.join("\n") + "\n"
  expect files[1].text().lines()[1..4].map(line => Text(line))
    == lines.map(line => `\pard\li480\fi-480 ` + line.replace("See", `{\i See}`) + `\par`)
}

test "pages that are marked with an asterisk keep it, on the page and in the RTF" with test_tabs {
  tab = open_with("fog, 45*, 46, 47*")
  expect rows(tab) == ["fog, 45*, 46, 47*"] and tab.count(css(".entries i")) == 0
  tab.click("Export")
  tab.click("Download with italics (RTF)")
  expect tab.downloads()[0].text().lines()[1] == `\pard\li480\fi-480 fog, 45*, 46, 47*\par`
}
