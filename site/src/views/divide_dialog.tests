import test_tabs { role }
import ../helpers { open_with, pick, rows }

with test_tabs

test "dividing a long string settles its query" {
  tab = open_with("storms, 1, 3, 5-6, 5f, 9, 11, 13")
  tab.click("Divide…")
  for locator in ["5–6", "9", "5f", "9"] { tab.click(role(:button, locator)) }
  expect tab.is_disabled("Move 2, and leave 5")
  tab.type("Subheading", "of 1703")
  tab.click("Move 2, and leave 5")
  expect rows(tab) == ["storms, 1, 3, 9, 11, 13", "of 1703, 5–6, 5f"]
  expect tab.is_visible("No queries are left.")
}

test "pages can be handed to a subheading that's already there" {
  tab = open_with("storms, 1, 5-6|  winter, 6-8")
  pick(tab, "storms, 1, 5–6")
  tab.click("Divide pages…")
  tab.type("Subheading", "winter")
  expect tab.is_disabled("Move 0, and leave 2")
  tab.click(role(:button, "5–6"))
  tab.press_in("Subheading", "enter")
  expect rows(tab) == ["storms, 1", "winter, 5–8"]
}
