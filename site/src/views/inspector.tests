import test_tabs { css, role }
import ../helpers { choose, levels, open_with, pick, rows }

with test_tabs

test "nesting takes the subheadings and references along, and promoting brings them back" {
  tab = open_with("fuel. See oil: whale|lamps, 3|oil, 4|  whale, 5f")
  before = rows(tab)
  pick(tab, "oil, 4")
  expect tab.is_disabled("Promote") and tab.is_disabled("Fold into parent")
  tab.click("Nest under…")
  expect tab.texts(role(:option)) == ["fuel", "lamps"]
  choose(tab, "lamps")
  expect rows(tab) == ["fuel. See lamps: oil: whale", "lamps, 3", "oil, 4", "whale, 5f"]
  expect levels(tab) == [["fuel", "lamps"], ["oil"], ["whale"]]
  tab.click("Promote")
  expect levels(tab) == [["fuel", "lamps", "oil"], ["whale"], []]
  expect rows(tab) == before
}

test "promoting goes up one level, and joins a heading that's already there" {
  tab = open_with("lamps|  oil|    whale, 5-8|  whale, 7-9, 7f")
  pick(tab, "whale, 5–8")
  tab.click("Promote")
  expect rows(tab) == ["lamps", "oil", "whale, 5–9, 7f"]
  expect tab.is_visible("Merged “lamps: oil: whale” into “lamps: whale”.")
}

test "a merge can leave a reference behind" {
  tab = open_with("arc lights, 1|lamps, 3-6, 5f|lights, 5-9")
  pick(tab, "lamps, 3–6, 5f")
  tab.click("Merge into…")
  tab.click("Leave a See reference behind")
  choose(tab, "lights")
  expect rows(tab) == ["arc lights, 1", "lamps. See lights", "lights, 3–9, 5f"]
}

test "a merge puts the notes of both entries in order" {
  tab = open_with("Smeaton, John, 212n12, 212n2, 212|towers, 212n9, 212nn3–4, 212n")
  pick(tab, "towers, 212n, 212nn3–4, 212n9")
  tab.click("Merge into…")
  choose(tab, "Smeaton, John")
  expect rows(tab) == ["Smeaton, John, 212, 212n, 212n2, 212nn3–4, 212n9, 212n12"]
  expect tab.value("Pages") == "212, 212n, 212n2, 212nn3–4, 212n9, 212n12"
  expect tab.is_disabled("Save")
  tab.click("Divide pages…")
  expect tab.texts(css(".page-choices button"))
    == ["212", "212n", "212n2", "212nn3–4", "212n9", "212n12"]
}

test "a merge that's abandoned changes nothing" {
  tab = open_with("lamps, 3|lights, 5")
  pick(tab, "lamps, 3")
  tab.click("Merge into…")
  choose(tab, "nothing like it")
  tab.click("Cancel")
  expect rows(tab) == ["lamps, 3", "lights, 5"]
}

test "folding by hand sends references on to the parent" {
  tab = open_with("fuel. See lamps: oil|lamps, 3-4|  oil, 4-6, *5*")
  pick(tab, "oil, 4–6, 5")
  tab.click("Fold into parent")
  expect rows(tab) == ["fuel. See lamps", "lamps, 3–6, 5"]
  expect tab.texts(css(".locators i")) == ["5"]
}

test "dragging one entry onto another nests it, even below a row that wraps" {
  tab = open_with("fuel. See oil|{"gas ".repeat(60)}, 1|lamps, 3|mist, 2|oil, 4")
  tab.drag(css(".entry", text: "oil, 4"), css(".entry", text: "lamps, 3"))
  expect rows(tab)[0] == "fuel. See lamps: oil"
}

test "a move by hand gives a warning just when it takes away a name that may hold pages" {
  set_time_limit(120s)
  tab = open_with("fog, 1|  bells, pp. 45-6, 50|  30, 41|  guns, 7|haze, 30-49")
  for _ in 0..2 { tab.click(css(".slip:first-child .stet")) }
  for row in ["bells, pp. 45-6, 50", "30, 41", "guns, 7"] {
    for button in ["Fold into parent", "Merge into…", "Promote"] {
      pick(tab, row)
      tab.click(button)
      if button == "Merge into…" { choose(tab, "haze") }
      expect tab.has_text(css("body"), "Any pages in its name weren't carried over.")
        == (row != "guns, 7" and not rows(tab).has(row))
      tab.click("Undo")
    }
  }
}

test "a name that is queried can't be folded or merged away until it's mended or let stand" {
  set_time_limit(120s)
  tab = open_with("Boeing, 3|    707, 45|towers, 3|    bells, pp. 45-6, 50")
  before = tab.stored(:local, "draft")
  for row in ["707, 45", "bells, pp. 45-6, 50"] {
    pick(tab, row)
    tab.click("Fold into parent")
    expect tab.stored(:local, "draft") == before
    expect tab.has_text(css("body"), "Mend the name, or let its Odd pages query stand.")
    for main in ["Boeing", "towers"] {
      tab.click("Merge into…")
      choose(tab, main)
      expect tab.stored(:local, "draft") == before
    }
  }

  tab.click(role(:tab, "Length"))
  tab.click("Show queries")
  tab.click(css(".slip:first-child .stet"))
  pick(tab, "707, 45")
  tab.click("Fold into parent")
  pick(tab, "bells, pp. 45-6, 50")
  tab.type("Heading", "bells")
  tab.type("Pages", "45–46, 50")
  tab.click("Save")
  tab.click("Fold into parent")
  expect rows(tab) == ["Boeing, 3, 45", "towers, 3, 45–46, 50"]
}

test "a new name is saved while the old one is queried, even if that merges the entry" {
  tab = open_with("Boeing, 3|  707, 45|  jets, 9")
  pick(tab, "707, 45")
  tab.type("Heading", "jets")
  tab.click("Save")
  expect rows(tab) == ["Boeing, 3", "jets, 9, 45"]
}
