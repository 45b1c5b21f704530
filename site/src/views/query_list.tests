import test_tabs { css, open_tab }
import ../helpers { choose, exported, open_with, pick, rows }

with test_tabs

test "the sample's faults are all raised, and nothing else is" {
  tab = open_tab("/")
  expect tab.texts(css(".slip p:not(.muted)")) == [
    "beacons → seamarks → daymarks → beacons",
    "buoys sends readers to daymarks, which never gets them to a page.",
    "foghorns sends readers to fog signal, which isn't in the index.",
    "wrecks: on Bell Rock lacks 91.",
    "Compare Bell Rock: wrecks on.",
    "Fresnel lens lacks 168.",
    "Compare lenses: Fresnel.",
    "birds: puffins lacks 203.",
    "puffins lacks 207.",
    "storms lists 9 places, with nothing to tell them apart.",
    "illuminants sends readers to oil, which only sends them on.",
    "tides has no pages, subheadings or references.",
  ]
}

test "a circle is flagged at each stop, and can be straightened out" {
  tab = open_with("fog, 1|haze. See mist|mist. See haze")
  expect tab.texts(css(".entries .flag")) == ["Circular", "Circular"]
  expect tab.texts(css(".margin .flag")) == ["1"]
  tab.click("Repoint…")
  choose(tab, "fog")
  expect tab.texts(css(".entries .flag")) == ["Detour"]
  tab.click("Point to “fog”")
  expect rows(tab) == ["fog, 1", "haze. See fog", "mist. See fog"]
  expect tab.is_visible("No queries are left.")
}

test "an entry with several queries is flagged with the most serious" {
  tab = open_with("fog, 1, 3, 5, 7, 9, 11, 13. See also smog")
  expect tab.texts(css(".slip h3")) == ["Leads nowhere", "Long string"]
  expect tab.texts(css(".entries .flag")) == ["Leads nowhere"]
}

test "removing a dead reference leaves an empty heading to delete" {
  tab = open_with("fog, 1|haze. See smog")
  tab.click("Remove")
  tab.click("Delete the heading")
  expect rows(tab) == ["fog, 1"]
}

test "each of two places can be given the pages that it lacks" {
  tab = open_with("birds|  puffins, 2-5|puffins, 4-7, 6f")
  tab.click("Add 6–7, 6f to birds: puffins")
  tab.click("Add 2–3 to puffins")
  expect rows(tab) == ["birds", "puffins, 2–7, 6f", "puffins, 2–7, 6f"]
  expect tab.is_visible("No queries are left.")
}

test "a query can be left to stand, and reopened" {
  tab = open_with("fog, 45-12")
  tab.click("stet")
  expect tab.count(css(".slip, .flag")) == 0
  tab.click("Reopen 1 that you let stand")
  expect tab.texts(css(".slip p")) == ["fog cites 45-12, which may be a slip."]
}

test "a name that is a page is told apart from one that holds some" {
  tab = open_with("fog, 12 and so on, 20|keepers, 14|  30, 41")
  expect tab.texts(css(".slip p")) == [
    "fog, 12 and so on seems to have page numbers in its name. Move them to its pages.",
    "keepers: 30 may be a page that ran over from the line above. If so, move it to that entry's pages.",
  ]
}

test "a long list of queries comes in batches" {
  tab = open_with(List.filled_by(30, n => "topic{n}").join("|"))
  tab.click("Show more (5 to go)")
  expect tab.count(css(".slip")) == 30
}

test "a reference to a deleted heading is flagged, even if it's worded like a general one" {
  tab = open_with("density. See specific gravity; specific metals|specific gravity, 3")
  pick(tab, "specific gravity, 3")
  tab.click("Delete")
  expect tab.texts(css(".slip p"))
    == ["density sends readers to specific gravity, which isn't in the index."]
}

test "pages that were pasted out of order are sorted, and queried as they were pasted" {
  lines = [
    "Alfred, 849–899, 45", "Bede, **40–44**, 12, 14, *3*, xii", "fog, 112, 114, 16, 118",
    "lamps, 12–20, 14, 14n3", "Smeaton, 334nn4–6, 9",
  ]
  tab = open_with(lines.join("|"))
  expect tab.texts(css(".slip h3")) == ["Out of order", "Out of order", "Out of order"]
  expect tab.texts(css(".slip .heading")) == ["Alfred", "fog", "Smeaton"]
  expect tab.texts(css(".slip .locators")) == ["849–99, 45", "112, 114, 16, 118", "334nn4–6, 9"]
  expect rows(tab)[2] == "fog, 16, 112, 114, 118"
}

test "an Out of order query follows its entry and outlasts a reload, until new pages are saved" {
  tab = open_with("fog, 112, 16|weather, 5")
  pick(tab, "fog, 16, 112")
  tab.type("Heading", "mist")
  tab.click("Save")
  tab.click("Merge into…")
  choose(tab, "weather")
  tab.reload()
  expect rows(tab) == ["weather, 5, 16, 112"]
  expect tab.texts(css(".slip :is(h3, .heading, .locators)"))
    == ["Out of order", "weather", "112, 16"]
  pick(tab, "weather, 5, 16, 112")
  tab.type("Pages", "5, 112, 116")
  tab.click("Save")
  expect tab.is_visible("No queries are left.")
  tab.click("Undo")
  expect tab.texts(css(".slip .locators")) == ["112, 16"]
}

test "an Out of order query that stands doesn't answer for one that's merged into its entry" {
  tab = open_with("fog, 112, 16|mist, 112, 16")
  tab.click(css(".slip:first-child .stet"))
  pick(tab, "mist, 16, 112")
  tab.click("Merge into…")
  choose(tab, "fog")
  expect tab.texts(css(".slip p"))
    == ["fog has pages that were pasted under “mist” as 112, 16. One may be a slip, or not a page."]
  tab.click("stet")
  tab.reload()
  expect tab.is_visible("No queries are left.") and tab.is_visible("Reopen 2 that you let stand")
}

test "a new name alone leaves the pages and their query, even if they'd now be read another way" {
  tab = open_with("fog, 13, 12nn3")
  pick(tab, "fog, 12nn3, 13")
  tab.type("Heading", "mist")
  tab.click("Save")
  expect tab.texts(css(".slip .locators")) == ["13, 12nn3"]
  tab.click("Changes")
  expect tab.texts(css(".audit")) == ["Every page that was read is still cited, with its mark."]
}

test "in a long book, a name with high pages is queried, and isn't folded until it's mended" {
  set_time_limit(120s)
  text = "fog, 990, 1005|  bells, 1200, 1300, *45*|haze, 1112, 1114, 116, 1118"
  tab = open_with(text)
  expect tab.texts(css(".slip :is(h3, .heading)"))
    == ["Odd pages", "fog: bells, 1200, 1300", "Odd pages", "haze, 1112, 1114"]
  pick(tab, "bells, 1200, 1300, 45")
  tab.click("Fold into parent")
  expect tab.has_text(css("body"), "Mend the name, or let its Odd pages query stand.")
  expect exported(tab) == text
  tab.type("Heading", "bells")
  tab.type("Pages", "1200, 1300, *45*")
  tab.click("Save")
  tab.click("Fold into parent")
  expect exported(tab) == "fog, *45*, 990, 1005, 1200, 1300|haze, 1112, 1114, 116, 1118"
  expect tab.texts(css(".slip .heading")) == ["haze, 1112, 1114"]
}

test "a year in a name is queried only while the index cites a page from 1000 up" {
  set_time_limit(120s)
  tab = open_with("fog, 3|Great Storm, 1703, 45")
  expect tab.is_visible("No queries are left.")
  pick(tab, "fog, 3")
  tab.type("Pages", "3, 1005")
  tab.click("Save")
  expect tab.texts(css(".slip :is(h3, .heading)")) == ["Odd pages", "Great Storm, 1703"]
  tab.click("Undo")
  expect tab.is_visible("No queries are left.")
}

test "a general reference may begin with under, or with and under" {
  text = "dogs, 4. See also under individual breeds|"
    + "lamps, 3. See also towers; *and under specific fuels*|towers, 4"
  tab = open_with(text)
  expect exported(tab) == text and tab.is_visible("No queries are left.")
}

test "once the last high page is deleted, a year in a name is no longer queried, and can be lost" {
  set_time_limit(120s)
  text = "fog, 3|  storm, 1703, 45|haze, 998–1001"
  tab = open_with(text)
  expect tab.texts(css(".slip :is(h3, .heading)")) == ["Odd pages", "fog: storm, 1703"]
  pick(tab, "storm, 1703, 45")
  tab.click("Fold into parent")
  expect tab.has_text(css("body"), "Mend the name, or let its Odd pages query stand.")
  expect exported(tab) == text

  pick(tab, "haze, 998–1001")
  tab.click("Delete")
  expect tab.is_visible("No queries are left.")
  pick(tab, "storm, 1703, 45")
  tab.click("Fold into parent")
  expect exported(tab) == "fog, 3, 45"
  tab.click("Changes")
  expect tab.texts(css(".audit"))
    == ["No longer cited anywhere: 998–1001", "Pasted in, not read as pages, and now gone: 1703"]
}

test "a query that stands comes back when its heading is renamed, until that's undone" {
  tab = open_with("fog, 45-12|haze, 3")
  tab.click("stet")
  pick(tab, "fog, 45-12")
  tab.type("Heading", "mist")
  tab.click("Save")
  expect tab.texts(css(".slip :is(h3, .heading)")) == ["Odd pages", "mist"]
  tab.click("Undo")
  expect tab.is_visible("No queries are left.") and tab.is_visible("Reopen 1 that you let stand")
}

test "a circle that runs through a subheading is broken at that subheading's reference" {
  tab = open_with("fuel. See lamps|lamps|  oil. See fuel")
  expect tab.texts(css(".slip :is(h3, p)")) == [
    "Circular",
    "fuel → lamps → lamps: oil → fuel",
    "Break it at the reference from “lamps: oil”:",
  ]
  tab.click("Remove")
  expect tab.texts(css(".slip :is(h3, p)")) == [
    "Leads nowhere",
    "fuel sends readers to lamps, which never gets them to a page.",
    "No pages",
    "lamps: oil has no pages, subheadings or references.",
  ]
}

test "a detour can be pointed to all of its ends at once" {
  tab = open_with("coal, 4|fuel. See coal; oil|heat. See fuel|oil, 6")
  expect tab.texts(css(".slip h3")) == ["Detour"]
  tab.click("Point to “coal; oil”")
  expect exported(tab) == "coal, 4|fuel. See coal; oil|heat. See coal; oil|oil, 6"
  expect tab.is_visible("No queries are left.")
}
