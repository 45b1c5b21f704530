import test_tabs
import ../helpers { exported, open_paste_dialog, open_with, paste, pick, rows, set_layout }

with test_tabs

test "a comma inside quotation marks comes before the first page, and is printed as typed" {
  set_time_limit(120s)
  start = "autumn. See Keats, John: “To Autumn”|fog, 3|Keats, John, 8"
  text = "{start}|  letters, 9|  “Ode to Psyche,” 45|  “To Autumn,” 50, 52"
  tab = open_paste_dialog()
  tab.click(each("Comma", "Space"))
  paste(tab, text)
  tab.click("Check 6 entries")
  expect exported(tab) == text and tab.is_visible("No queries are left.")
  expect rows(tab) == text.split_text("|").map(line => Text(line.trim()))
  set_layout(tab, "Run in")
  expect exported(tab) == "{start}; letters, 9; “Ode to Psyche,” 45; “To Autumn,” 50, 52"
  pick(tab, "“Ode to Psyche,” 45")
  tab.click("Fold into parent")
  expect exported(tab) == "{start}, 45; letters, 9; “To Autumn,” 50, 52"
}

test "a comma inside italics is printed after them, and a full stop inside needs no second" {
  rest = "“To Autumn.” See Keats|wax, *12ff.* See also Keats"
  tab = open_with("Keats, 3|*Titanic,* 12, 14|{rest}")
  expect tab.is_visible("No queries are left.")
  expect exported(tab) == "Keats, 3|*Titanic*, 12, 14|{rest}"
  expect rows(tab)[2..] == ["“To Autumn.” See Keats", "wax, 12ff. See also Keats"]
}
