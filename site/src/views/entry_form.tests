import test_tabs { css }
import ../helpers { choose, exported, open_with, pick, rows }

with test_tabs

test "a renamed heading takes its place in the order, and its references follow" {
  tab = open_with("fuel. See lamps: oil|lamps, 3|  oil, 4|wicks, 9")
  pick(tab, "lamps, 3")
  tab.type("Heading", "  zinc   lamps ")
  tab.press_in("Heading", "enter")
  expect rows(tab) == ["fuel. See zinc lamps: oil", "wicks, 9", "zinc lamps, 3", "oil, 4"]
  expect tab.is_visible("Renamed “lamps” to “zinc lamps”. 1 reference followed.")
  tab.click("Undo")
  expect rows(tab)[0] == "fuel. See lamps: oil" and tab.value("Heading") == "lamps"
  expect not tab.is_visible("Undo that")
}

test "renaming onto another heading warns first, and then merges" {
  tab = open_with("lamps, 3-6|lights, 5-9")
  pick(tab, "lamps, 3–6")
  tab.type("Heading", "lights")
  tab.type("Pages", "3-6, 4f")
  expect tab.is_visible("That heading is already there, so the two will be merged.")
  tab.click("Save")
  expect rows(tab) == ["lights, 3–9, 4f"]
}

test "a blank name or a word among the pages can't be saved" {
  tab = open_with("lamps, 3")
  pick(tab, "lamps, 3")
  tab.type("Pages", "3, four")
  expect tab.is_visible("“four” isn't a page number.") and tab.is_disabled("Save")
  tab.type("Pages", "3, 4")
  tab.type("Heading", " ")
  tab.press_in("Heading", "enter")
  expect tab.is_disabled("Save") and rows(tab) == ["lamps, 3"]
}

test "what's half typed for one entry doesn't turn up in the next" {
  tab = open_with("fog, 3|lamps, 3")
  pick(tab, "fog, 3")
  tab.type("Pages", "99")
  pick(tab, "lamps, 3")
  expect tab.value("Pages") == "3" and tab.is_disabled("Save")
}

test "consecutive pages can be run together, and Undo puts them back in the form" {
  tab = open_with("fog, 3, 4, 5, 9")
  pick(tab, "fog, 3, 4, 5, 9")
  tab.click("Run consecutive pages together")
  tab.click("Save")
  expect rows(tab) == ["fog, 3–5, 9"]
  tab.click("Undo")
  expect tab.value("Pages") == "3, 4, 5, 9"
}

test "headings and subheadings can be added" {
  tab = open_with("lamps, 3")
  tab.click("Heading…")
  tab.type("Heading", "fog")
  tab.click("Add")
  tab.click("Subheading…")
  tab.type("Heading", "sirens")
  tab.type("Pages", "9, 2")
  tab.click("Add")
  expect rows(tab) == ["fog", "sirens, 2, 9", "lamps, 3"]
}

test "deleting a heading says how many references it broke" {
  tab = open_with("fuel. See lamps: oil|lamps, 3|  oil, 4")
  pick(tab, "lamps, 3")
  tab.click("Delete")
  expect rows(tab) == ["fuel. See lamps: oil"]
  expect tab.is_visible("Deleted “lamps”. 1 reference leads nowhere now.")
}

test "a card shows a title's comma, and saves it on whichever side it's typed" {
  set_time_limit(120s)
  tab = open_with("a. See “Ode”|“Ode,” 3")
  pick(tab, "“Ode,” 3")
  expect tab.value("Heading") == "“Ode,”" and tab.is_disabled("Save")
  tab.type("Pages", "3, 5")
  tab.click("Save")
  expect rows(tab) == ["a. See “Ode”", "“Ode,” 3, 5"]
  tab.type("Heading", "“Ode”")
  tab.click("Save")
  expect rows(tab) == ["a. See “Ode”", "“Ode”, 3, 5"]
  tab.click("Undo")
  expect tab.value("Heading") == "“Ode,”"
  tab.type("Heading", "‘Psyche,’")
  tab.click("Save")
  tab.reload()
  expect rows(tab) == ["a. See ‘Psyche’", "‘Psyche,’ 3, 5"]
}

test "a title that's added or divided off may be typed with its comma" {
  set_time_limit(120s)
  tab = open_with("Keats, 3, 5|  “Ode”")
  pick(tab, "Keats, 3, 5")
  tab.click("Divide pages…")
  tab.click(css(".page-choices button", text: "5"))
  tab.type("Subheading", "“Ode,”")
  tab.press_in("Subheading", "enter")
  tab.click("Subheading…")
  tab.type(css("dialog label:first-of-type input"), "“Psyche,”")
  tab.type(css("dialog input[placeholder]"), "9")
  tab.click("Add")
  expect rows(tab) == ["Keats, 3", "“Ode,” 5", "“Psyche,” 9"]
}

test "a title keeps its comma when it's nested, and while it has no pages" {
  set_time_limit(120s)
  tab = open_with("Keats, 3|  “Ode,” 5|Shelley, 7")
  pick(tab, "“Ode,” 5")
  tab.click("Nest under…")
  choose(tab, "Shelley")
  expect exported(tab) == "Keats, 3|Shelley, 7|  “Ode,” 5"
  tab.type("Pages", "")
  tab.click("Save")
  expect exported(tab) == "Keats, 3|Shelley, 7|  “Ode”"
  tab.type("Pages", "9")
  tab.click("Save")
  tab.reload()
  expect exported(tab) == "Keats, 3|Shelley, 7|  “Ode,” 9"
}
