import test_tabs { css, open_tab }
import ../helpers { exported, open_with, pick, rows }

with test_tabs

test "the proof marks the lines that don't fit" {
  tab = open_tab("/")
  tab.resize(1280, 2000)
  tab.click("Proof")
  expect tab.count(css(".line")) == 78 and tab.is_visible("74 entries · 78 lines")
  expect tab.count(css(".overset")) == 8 and tab.is_visible("8 over")
  expect tab.texts(css(".line:has(+ .first-overset) > *")) == ["70", "tides"]
}

test "the proof and the queries follow the house style" {
  tab = open_with("lighthouses, 121-125, 300")
  tab.click("Proof")
  expect tab.texts(css(".line span")) == ["lighthouses, 121–25, 300"]
  tab.click("House style")
  tab.type("Page ranges", "In full (123–125)")
  tab.type("Characters in a line", "21")
  tab.type("Most page numbers in an entry", "1")
  tab.type("Characters in a line", "2")
  tab.press("enter")
  expect tab.texts(css(".line span")) == ["lighthouses, 121–125,", "300"]
  expect tab.is_visible("1 entry · 2 lines") and tab.is_visible("Long string")
}

test "titles are filed by their own first word, in both orders" {
  text = "Eliot, 2|  on *In Memoriam*, 4|  letters, 5|Shakespeare, 3|  *As You Like It*, 12|"
    + "  *Hamlet*, 14|  in London, 5|  *A Midsummer Night’s Dream*, 6|  *The Tempest*, 7|"
    + "  “To be or not to be”, 8|  *Twelfth Night*, 16"
  tab = open_with(text)
  expect exported(tab) == text
  tab.click("Letter by letter")
  expect exported(tab) == text
}

test "the checker's changes are shown apart from the page's own tidying" {
  tab = open_with("lamps, 1-5, 4-9|fog, 3")
  pick(tab, "fog, 3")
  tab.click("Changes")
  expect tab.is_visible("Nothing has been changed yet.")
  tab.type("Heading", "haze")
  tab.click("Save")
  expect tab.has_text(css(".changes"), "fog, 3") and tab.has_text(css(".changes"), "haze, 3")
  expect not tab.has_text(css(".changes"), "1-5, 4-9")
  tab.click("Include what the page sorted, joined and reworded by itself")
  expect tab.has_text(css(".changes"), "1-5, 4-9")
}

test "a search finds the entries that cite a page, under their headings" {
  tab = open_with("fog, 9-14|lamps|  gas, 12f|  oil, xii, 112, plate 12|Zoë, 3")
  tab.type("Search", "12")
  expect rows(tab) == ["fog, 9–14", "lamps", "gas, 12f"]
  tab.type("Search", "zoe")
  expect rows(tab) == ["Zoë, 3"]
  tab.type("Search", "wicks")
  expect tab.is_visible("No entry matches that.")
}

test "a search tells front matter, plates and pages apart, and may be for a range" {
  tab = open_with("fog, 9-14|lamps|  gas, 12f|  oil, xii|  wicks, plate 12|tides, 15")
  tab.type("Search", "xii")
  expect rows(tab) == ["lamps", "oil, xii"]
  tab.type("Search", "plate 12")
  expect rows(tab) == ["lamps", "wicks, plate 12"]
  tab.type("Search", "14-15")
  expect rows(tab) == ["fog, 9–14", "tides, 15"]
}

test "a search doesn't hide the entry that a query leads to" {
  tab = open_with("fog, 9|tides")
  tab.type("Search", "fog")
  tab.click(css(".slip .heading"))
  expect rows(tab) == ["fog, 9", "tides"]
}

test "the changes say which pages are no longer cited" {
  tab = open_with("fog, 3-5|  bells, 4-8, 4f|haze, 7-9")
  pick(tab, "bells, 4–8, 4f")
  tab.click("Fold into parent")
  tab.click("Changes")
  expect tab.is_visible("Every page that was read is still cited, with its mark.")
  tab.click("Delete")
  expect tab.texts(css(".audit")) == ["No longer cited anywhere: 3–6, 4f"]
}

test "the changes say which numbers went with a name, and which are new" {
  tab = open_with("keepers, 14|  30, 41")
  tab.click("stet")
  pick(tab, "30, 41")
  tab.click("Fold into parent")
  tab.click("Changes")
  expect tab.texts(css(".audit")) == ["Pasted in, not read as pages, and now gone: 30"]
  tab.type("Pages", "14, 30-32, 41")
  tab.click("Save")
  expect tab.texts(css(".audit")) == [
    "Numbers that weren't pasted in: 31–32",
    "Every page that was read is still cited, with its mark.",
  ]
}
