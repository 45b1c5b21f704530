import test_tabs { BrowserTab, css, open_tab }
import ../helpers { exported, open_with, pick, rows, set_casing, set_layout }

with test_tabs

// This has seven lines. "pay" would be the first to go if nothing pointed to it.
const seven_lines =
  "fog, 1-4|  bells, 4-5|  guns, 8-9, 8f|keepers|  diet, 20-29|  pay, 30|wages. See keepers: pay"

const long_string_warning = "This leaves a long string of page numbers."

fn allow(tab: BrowserTab, typed: Str) {
  tab.click(css(".margin [role=tab]:last-of-type"))
  tab.type("Lines allowed", typed)
  tab.press_in("Lines allowed", "enter")
}

test "the proposed cuts save the lines that they say" {
  tab = open_with(seven_lines)
  allow(tab, "5")
  expect tab.is_visible("It runs 2 lines over.")
  expect (7.0 * tab.bounding_box(css(".over")).width / tab.bounding_box(css(".bar")).width).round()
    == 2.0
  expect tab.texts(css(".cut h3, .cut .entry"))
    == ["Saves 2 lines", "fog, 1–5, 8–9, 8f", "bells, 4–5", "guns, 8–9, 8f"]
  expect tab.texts(css(".entries .entry:has(~ .cut)")) == ["bells, 4–5", "guns, 8–9, 8f"]
  expect not tab.is_visible(long_string_warning)
  tab.click("Fold all of these, and save 2 lines")
  expect tab.is_visible("Folded 2 subheadings, and saved 2 lines.")
  expect rows(tab)[..2] == ["fog, 1–5, 8–9, 8f", "keepers"]
  expect tab.is_visible("It fits exactly.") and tab.texts(css(".gauge strong")) == ["5"]
}

test "a heading that's pointed to isn't cut, however long the index runs" {
  tab = open_with(seven_lines)
  allow(tab, "1")
  expect tab.is_visible("It will still be 3 lines over.")
  expect tab.texts(css(".protected p")) == ["keepers: pay"]
  tab.click("Fold into keepers")
  tab.click("Fold into fog")
  expect rows(tab)[1..] == ["keepers, 20–29", "pay, 30", "wages. See keepers: pay"]
  expect tab.is_visible("There's no subheading that can safely be folded to save a line.")
}

test "a subheading that's kept stays kept when it's renamed, and another is proposed" {
  tab = open_with(seven_lines)
  allow(tab, "6")
  tab.click("Keep fog: bells")
  pick(tab, "bells, 4–5")
  tab.type("Heading", "gongs")
  tab.click("Save")
  expect tab.texts(css("del")) == ["guns, 8–9, 8f"]
  tab.click("Reconsider 1 that you kept")
  expect tab.texts(css("del")) == ["gongs, 4–5"]
}

test "an entry that its column broke has no query, and keeps its pages through the cuts" {
  tab = open_with("keepers, 14; diet, 124,|    127; pay, 140|lamps, 68")
  expect tab.is_visible("No queries are left.")
  allow(tab, "2")
  tab.click("Fold all of these, and save 2 lines")
  expect rows(tab) == ["keepers, 14, 124, 127, 140", "lamps, 68"]
}

test "a subheading that may be a page is queried, and isn't cut even if the query stands" {
  tab = open_with("elections|    1860, 45|keepers, 14, 22|    30, 41")
  expect rows(tab) == ["elections", "1860, 45", "keepers, 14, 22", "30, 41"]
  expect tab.texts(css(".slip h3, .slip .heading")) == ["Odd pages", "keepers: 30"]
  if each(false, true) { tab.click("stet") }
  allow(tab, "1")
  expect tab.texts(css("del")) == ["1860, 45"]
}

test "a cut that would leave a long string says so" {
  tab = open_with("fog, 1, 3, 5, 7, 9, 11|  bells, 13")
  allow(tab, "1")
  expect tab.is_visible(long_string_warning)
}

test "with no allowance, nothing is proposed" {
  tab = open_with(seven_lines)
  allow(tab, "5")
  allow(tab, "")
  expect tab.count(css(".cut, .verdict")) == 0
}

test "an allowance that makes no sense proposes nothing" {
  tab = open_with(seven_lines)
  allow(tab, "10")
  expect tab.is_visible("It fits, with 3 lines to spare.")
  allow(tab, each("0", "six"))
  expect tab.count(css(".cut")) == 0
}

test "a subheading that has lost its comma isn't cut, but can be folded by hand" {
  tab = open_with("fog, 3, 12|towers, 2|    bells 12, 14|    stairs, 40–44|    storm of 1703, 50")
  expect tab.is_visible("No queries are left.")
  allow(tab, "1")
  tab.click("Fold all of these, and save 2 lines")
  expect rows(tab) == ["fog, 3, 12", "towers, 2, 40–44, 50", "bells 12, 14"]
  pick(tab, "bells 12, 14")
  tab.click("Fold into parent")
  expect rows(tab) == ["fog, 3, 12", "towers, 2, 14, 40–44, 50"]
}

test "run in, two folds make one cut" {
  set_time_limit(120s)
  tab = open_with(
    "fog, 1|  bells, 2|  guns, 3|keepers, 118–131|  diet, 124|  families of, 126–129|"
      + "  logbooks, 160|wages. See keepers: diet"
  )
  set_layout(tab, "Run in")
  allow(tab, "1")
  expect tab.texts(css(".gauge strong")) == ["4"]
    and tab.is_visible("It will still be 2 lines over.")
  expect tab.texts(css(".cut h3, del")) == ["Saves 1 line", "logbooks, 160", "families of, 126–29"]
  tab.click("Fold into keepers")
  expect tab.is_visible("Folded 2 subheadings, and saved 1 line.")
  expect exported(tab)
    == "fog, 1; bells, 2; guns, 3|keepers, 118–31, 160; diet, 124|wages. See keepers: diet"
}

test "run in, a cut may save a line of the heading above it" {
  set_time_limit(120s)
  tab = open_with("keepers, 14|  duties|    cleaning, 20|  pay, 30|towers, 2")
  set_layout(tab, "Run in")
  allow(tab, "1")
  expect tab.texts(css(".gauge strong")) == ["4"]
    and tab.is_visible("It will still be 1 line over.")
  expect tab.texts(css(".cut h3, del")) == ["Saves 2 lines", "cleaning, 20"]
  tab.click("Fold into keepers: duties")
  expect exported(tab) == "keepers, 14; duties, 20; pay, 30|towers, 2"
  tab.click("Undo")
  tab.click("Keep keepers: duties: cleaning")
  expect tab.texts(css(".cut h3, del")) == ["Saves 1 line", "pay, 30"]
}

test "all of the cuts are said to save what they do together, and not their sum" {
  set_time_limit(120s)
  long = "cleaning of the lenses and the lamps"
  tab = open_with("men|  by day|    {long}, 20|  by night|    {long}, 30|towers, 2")
  set_layout(tab, "Run in")
  allow(tab, "1")
  expect tab.texts(css(".gauge strong, .cut h3")) == ["6", "Saves 1 line", "Saves 1 line"]
  expect tab.is_visible("It will still be 1 line over.")
  tab.click("Fold all of these, and save 4 lines")
  expect tab.is_visible("Folded 2 subheadings, and saved 4 lines.")
  expect tab.texts(css(".gauge strong")) == ["2"]
}

test "the sample is offered the run-in layout, and then fits with no cut" {
  set_time_limit(120s)
  tab = open_tab("/")
  queries = tab.texts(css(".margin .slip"))
  tab.click(css(".margin [role=tab]:last-of-type"))
  expect tab.is_visible("It would take 62 lines run in.")
  tab.click("Switch to Run in")
  expect tab.texts(css(".gauge strong")) == ["62"]
    and tab.is_visible("It fits, with 8 lines to spare.")
  expect tab.count(css(".cut, .offer")) == 0
  lines = exported(tab).split('|').list()
  expect lines.has("birds: gannets, 201; migration counts, 198–200, 199t; puffins, 202, 207")
  expect lines.has("wrecks, 12–19; on Bell Rock, 88; on Goodwin Sands, 186. See also *Forfarshire*")

  tab.reload()
  expect tab.is_visible("74 entries · 62 lines")
  expect queries.size == 9 and tab.texts(css(".margin .slip")) == queries
  tab.click("Changes")
  expect tab.is_visible("Nothing has been changed yet.")
  set_layout(tab, "Indented")
  expect tab.is_visible("74 entries · 78 lines")
}

test "the run-in layout is only offered while it would shorten an indented index that runs over" {
  set_time_limit(120s)
  tab = open_with("fog, 1|  bells, 2|France|  Paris, 4")
  allow(tab, "4")
  expect tab.count(css(".offer")) == 0
  allow(tab, "1")
  expect tab.is_visible("It would take 3 lines run in.")
  set_layout(tab, "Run in")
  expect tab.count(css(".offer")) == 0
  set_layout(tab, "Indented")
  tab.click("Fold into fog")
  expect tab.is_visible("It runs 2 lines over.") and tab.count(css(".offer")) == 0
}

test "only the first cuts are drawn if they fold hundreds of subheadings, but all are made" {
  set_time_limit(240s)
  subheadings = List.filled_by(260, at => "  topic{at}, 5").join("|")
  tab = open_with(["fog", "haze", "mist"].map(name => "{name}|{subheadings}").join("|"))
  allow(tab, "1")
  expect tab.count(css(".slip.cut")) == 2
    and tab.is_visible("The other 1 are marked in the outline.")
  tab.click("Fold all of these, and save 780 lines")
  expect rows(tab) == ["fog, 5", "haze, 5", "mist, 5"]
}

test "with capitals, the lines are counted as they're printed, and the names are shown as typed" {
  set_time_limit(120s)
  tab = open_with("fog, 1|  bells, 2|france. See also fog|  Paris, 4")
  allow(tab, "1")
  expect tab.is_visible("It would take 2 lines run in.")
  set_casing(tab, "Capitalized")
  expect tab.is_visible("It would take 3 lines run in.")
  tab.click("Switch to Run in")
  expect tab.texts(css(".cut h3, .cut .entry"))
    == ["Saves 1 line", "france, 4. See also fog", "Paris, 4"]
  tab.click("Fold into france")
  expect exported(tab) == "Fog, 1; bells, 2|France, 4. See also Fog"
}

test "a general See under keeps its words, and keeps what it points to from being cut" {
  set_time_limit(120s)
  text = "Bell Rock, 3|  cost, 4|  keepers, 5|cost. See under individual lighthouses|"
    + "Eddystone, 8|  cost of, 9"
  tab = open_with(text)
  expect exported(tab) == text and tab.is_visible("No queries are left.")
  allow(tab, "3")
  expect tab.texts(css(".cut h3, del")) == ["Saves 1 line", "keepers, 5"]
  expect tab.texts(css(".protected p")) == ["Bell Rock: cost", "Eddystone: cost of"]

  pick(tab, "cost, 4")
  tab.click("Fold into parent")
  expect rows(tab)[0] == "Bell Rock, 3, 4"
  tab.click("Undo")

  pick(tab, "cost. See under individual lighthouses")
  tab.click("Delete")
  allow(tab, "2")
  expect tab.texts(css("del")) == ["cost, 4", "keepers, 5", "cost of, 9"]
}

test "a general See under keeps subheadings by the name that its entry has now" {
  set_time_limit(120s)
  tab = open_with("Bell Rock, 3|  cost, 4|  price, 5|cost. See under individual lighthouses")
  allow(tab, "1")
  expect tab.texts(css("del")) == ["price, 5"]
  expect tab.texts(css(".protected p")) == ["Bell Rock: cost"]

  pick(tab, "cost. See under individual lighthouses")
  tab.type("Heading", "price")
  tab.click("Save")
  expect tab.texts(css("del")) == ["cost, 4"]
  expect tab.texts(css(".protected p")) == ["Bell Rock: price"]
  tab.click(css(".margin [role=tab]:first-of-type"))
  expect tab.is_visible("No queries are left.")
}
