import test_tabs
import ../helpers { open_with }

test "the whole index is exported, even during a search" with test_tabs {
  tab = open_with("lamps|  oil, *4*|fuel, see lamps")
  tab.type("Search", "oil")
  for choice in ["Copy as text", "Download as text", "Download with italics (RTF)"] {
    tab.click("Export")
    tab.click(choice)
  }

  expect tab.copied() == "fuel. See lamps\nlamps\n  oil, *4*\n"
  files = tab.downloads()
  expect files.map(file => file.name) == ["index.txt", "index.rtf"]
  expect tab.copied() == files[0].text()
  expect files[1].text().lines()[1..] == [
    `\pard\li480\fi-480 fuel. {\i See} lamps\par`,
    `\pard\li480\fi-480 lamps\par`,
    `\pard\li720\fi-480 oil, {\i 4}\par`,
    `}`,
  ]
}
