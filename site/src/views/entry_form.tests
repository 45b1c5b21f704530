import test_tabs { css }
import ../helpers { open_with, pick, rows }

with test_tabs

test "a renamed heading takes its place in the order, and its references follow" {
  tab = open_with("fuel. See lamps: oil|lamps, 3|  oil, 4|wicks, 9")
  pick(tab, "lamps, 3")
  tab.type("Heading", "  zinc   lamps ")
  tab.press_in("Heading", "enter")
  expect rows(tab) == ["fuel. See zinc lamps: oil", "wicks, 9", "zinc lamps, 3", "oil, 4"]
  expect tab.is_visible("Renamed “lamps” to “zinc lamps”. 1 reference followed.")
  tab.click("Undo")
  expect rows(tab)[0] == "fuel. See lamps: oil" and tab.value("Heading") == "lamps"
  expect not tab.is_visible("Undo that")
}

test "renaming onto another heading warns first, and then merges" {
  tab = open_with("lamps, 3-6|lights, 5-9")
  pick(tab, "lamps, 3–6")
  tab.type("Heading", "lights")
  tab.type("Pages", "3-6, 4f")
  expect tab.is_visible("That heading is already there, so the two will be merged.")
  tab.click("Save")
  expect rows(tab) == ["lights, 3–9, 4f"]
}

test "a blank name or a word among the pages can't be saved" {
  tab = open_with("lamps, 3")
  pick(tab, "lamps, 3")
  tab.type("Pages", "3, four")
  expect tab.is_visible("“four” isn't a page number.") and tab.is_disabled("Save")
  tab.type("Pages", "3, 4")
  tab.type("Heading", " ")
  tab.press_in("Heading", "enter")
  expect tab.is_disabled("Save") and rows(tab) == ["lamps, 3"]
}

test "what's half typed for one entry doesn't turn up in the next" {
  tab = open_with("fog, 3|lamps, 3")
  pick(tab, "fog, 3")
  tab.type("Pages", "99")
  pick(tab, "lamps, 3")
  expect tab.value("Pages") == "3" and tab.is_disabled("Save")
}

test "consecutive pages can be run together, and Undo puts them back in the form" {
  tab = open_with("fog, 3, 4, 5, 9")
  pick(tab, "fog, 3, 4, 5, 9")
  tab.click("Run consecutive pages together")
  tab.click("Save")
  expect rows(tab) == ["fog, 3–5, 9"]
  tab.click("Undo")
  expect tab.value("Pages") == "3, 4, 5, 9"
}

test "headings and subheadings can be added" {
  tab = open_with("lamps, 3")
  tab.click("Heading…")
  tab.type("Heading", "fog")
  tab.click("Add")
  tab.click("Subheading…")
  tab.type("Heading", "sirens")
  tab.type("Pages", "9, 2")
  tab.click("Add")
  expect rows(tab) == ["fog", "sirens, 2, 9", "lamps, 3"]
}

test "deleting a heading says how many references it broke" {
  tab = open_with("fuel. See lamps: oil|lamps, 3|  oil, 4")
  pick(tab, "lamps, 3")
  tab.click("Delete")
  expect rows(tab) == ["fuel. See lamps: oil"]
  expect tab.is_visible("Deleted “lamps”. 1 reference leads nowhere now.")
}
