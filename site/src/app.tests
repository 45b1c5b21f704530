import test_tabs { css, open_tab, role }
import ./helpers { exported, open_paste_dialog, open_with, paste, pick, rows }

with test_tabs

test "the page opens on the sample, with its ranges joined" {
  tab = open_tab("/")
  expect rows(tab)[..6] == [
    "acetylene, 171–74, 173f", "Alexandria. See Pharos (Alexandria)", "Argand, Aimé, 71–73, 72",
    "beacons. See seamarks", "Bell Rock, xi, 88–104, 90", "building of, 89–101, 93f",
  ]
  expect tab.texts(css(".entries .locators i"))[..2] == ["72", "90"]
}

test "README.md's Getting started runs as it's shown" {
  set_time_limit(120s)
  tab = open_paste_dialog()
  paste(
    tab,
    "lamps, 10-14, 12-16|  wicks, 30, *31*|  oil, 20-22|fuel. See lamps: oil|lanterns. See lamp",
  )
  tab.click("Check 5 entries")
  expect tab.texts(css(".slip p")) == ["lanterns sends readers to lamp, which isn't in the index."]
  tab.click("Point to “lamps”")
  tab.click(role(:tab, "Length"))
  tab.type("Lines allowed", "4")
  tab.press_in("Lines allowed", "enter")
  expect tab.texts(css("del, .protected p")) == ["wicks, 30, 31", "lamps: oil"]
  tab.click("Fold all of these, and save 1 line")
  expect exported(tab)
    == "fuel. See lamps: oil|lamps, 10–16, 30, *31*|  oil, 20–22|lanterns. See lamps"
}

test "the work and the style outlast a reload" {
  tab = open_with("New York, *4*|Newark, 3|tides")
  tab.click("Letter by letter")
  tab.click("stet")
  tab.reload()
  expect rows(tab) == ["Newark, 3", "New York, 4", "tides"]
  expect tab.is_visible("Reopen 1 that you let stand") and tab.texts(css(".locators i")) == ["4"]
}

test "a saved draft's notes are shown in order, though they're saved by their spelling" {
  saved = [
    `{"index":{"entries":[[{"names":["Smeaton"]},{"pages":{"ranges":[`,
    `{"first":212,"last":212,"marking":{"is_roman":false,"before":"","after":"n12"}},`,
    `{"first":212,"last":212,"marking":{"is_roman":false,"before":"","after":"n2"}}`,
    `]},"targets":[]}]]},"pasted":"Smeaton, 212n2, 212n12","standing":[],"spared":[]}`,
  ]
  tab = open_tab("/")
  tab.store(:local, "draft", saved.join(""))
  tab.reload()
  expect rows(tab) == ["Smeaton, 212n2, 212n12"]
}

test "a damaged save is reported" {
  tab = open_with("fog, 1")
  tab.store(:local, "draft", `{"index":`)
  tab.reload()
  expect tab.has_text(css(".banner"), "couldn't be read")
}

test "two tabs share one draft, and neither can undo the other's work" {
  first = open_with("fog, 1|haze, 2")
  second = open_tab("/")
  pick(first, "fog, 1")
  first.click("Merge into…")
  expect first.is_visible(role(:dialog))
  pick(second, "fog, 1")
  second.click("Delete")
  expect rows(first) == ["haze, 2"] and not first.is_visible(role(:dialog))
  expect first.is_disabled("Undo") and not first.is_visible("Undo that")
}

test "the page fits a phone or a tablet, and an entry can be moved there" {
  tab = open_tab("/")
  tab.resize(each(360, 900), 800)
  pick(tab, "cost, 103")
  tab.click("Promote")
  expect tab.is_visible("“cost” is now a main heading.")
  expect not tab.overflows_horizontally(css("html"))
}

test "work goes on when the browser's storage is full" {
  tab = open_with("fog, 1|  bells, 2")
  tab.set_storage_full(true)
  pick(tab, "bells, 2")
  tab.click("Fold into parent")
  expect rows(tab) == ["fog, 1, 2"]
}

test "an index of 3,000 entries can be read and changed" {
  set_time_limit(120s)
  tab = open_with(
    List.filled_by(1000, n => "topic{n}, {n % 900 + 1}|  early, 5-9|  late, 20f").join("|")
  )
  expect tab.is_visible("3,000 entries · 3,000 lines")
  tab.type("Search", "topic999")
  pick(tab, "late, 20f")
  tab.click("Fold into parent")
  expect rows(tab) == ["topic999, 20f, 100", "early, 5–9"]
}

test "clicking and typing at random breaks nothing" {
  set_time_limit(120s)
  open_tab("/").run_random_steps(120)
}

test "in every dialog, the keyboard reaches each button" {
  set_time_limit(120s)
  tab = open_with("fog, 1, 3|haze, 2")
  tab.click("Dismiss")
  pick(tab, "fog, 1, 3")
  openers = [
    "Paste an index",
    "Heading…",
    "Subheading…",
    "Nest under…",
    "Merge into…",
    "Divide pages…",
    "Add a cross-reference…",
  ]
  for opener in openers {
    tab.press_in(role(:button, opener), "enter")
    var unreached = tab.texts(css("dialog button:enabled:not([tabindex='-1'])"))
    expect not unreached.is_empty()
    for _ in 0..8 {
      if unreached.is_empty() { break }
      if tab.count(css("textarea:focus")) > 0 { tab.press("escape") }
      tab.press("tab")
      focused = tab.texts(css("dialog button:focus"))
      unreached.retain(button => not focused.has(button))
    }

    expect unreached == []
    tab.click("Cancel")
  }
}

test "a draft that was saved with no choice of separator is still compared by the guess" {
  saved = [
    `{"index":{"entries":[`,
    `[{"names":["ale"]},{"pages":{"ranges":[{"first":1,"last":1},{"first":9,"last":9}]}}],`,
    `[{"names":["fog"]},{"pages":{"ranges":[`,
    `{"first":4,"last":4,"marking":{"is_roman":false,"before":"fig. ","after":".10"}},`,
    `{"first":4,"last":4,"marking":{"is_roman":false,"before":"fig. ","after":".2"}}`,
    `]},"targets":[]}]]},"pasted":"ale 9, 1\nfog fig. 4.2, fig. 4.10","standing":[],"spared":[]}`,
  ]
  tab = open_tab("/")
  tab.store(:local, "draft", saved.join(""))
  tab.reload()
  expect rows(tab) == ["ale, 1, 9", "fog, fig. 4.2, fig. 4.10"]
  tab.click("Changes")
  expect tab.is_visible("Nothing has been changed yet.") and tab.count(css(".audit")) == 0
}

test "a draft that was saved when a general reference lost its under still has no query" {
  saved = [
    `{"index":{"entries":[[{"names":["dogs"]},{"pages":{"ranges":[{"first":4,"last":4}]},`,
    `"targets":[{"names":["individual breeds"]}]}]]},`,
    `"pasted":"dogs, 4. See also under individual breeds","standing":[],"spared":[]}`,
  ]
  tab = open_tab("/")
  tab.store(:local, "draft", saved.join(""))
  tab.reload()
  expect rows(tab) == ["dogs, 4. See also individual breeds"]
  expect tab.is_visible("No queries are left.")
}

test "a draft that was saved with a title's comma inside opens with it there" {
  saved = [
    `{"index":{"entries":[[{"names":["Keats"]},{"pages":{"ranges":[{"first":3,"last":3,`,
    `"marking":{"is_roman":false,"before":"","after":""}}]},"targets":[],"disorders":[],`,
    `"comma_inside":""}],[{"names":["Shelley"]},{"pages":{"ranges":[{"first":7,"last":7,`,
    `"marking":{"is_roman":false,"before":"","after":""}}]},"targets":[],"disorders":[],`,
    `"comma_inside":""}],[{"names":["Shelley","“Ode”"]},{"pages":{"ranges":[{"first":9,"last":9,`,
    `"marking":{"is_roman":false,"before":"","after":""}}]},"targets":[],"disorders":[],`,
    `"comma_inside":"”"}]]},"pasted":"Keats, 3\n  “Ode,” 5\nShelley, 7","standing":[],"spared":[],`,
    `"separator":"comma"}`,
  ]
  tab = open_tab("/")
  tab.store(:local, "draft", saved.join(""))
  tab.reload()
  expect exported(tab) == "Keats, 3|Shelley, 7|  “Ode,” 9"
}
