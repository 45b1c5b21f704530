import test_tabs { css }
import ../helpers { choose, open_with, pick, rows }

with test_tabs

test "a reference can be added, followed, traced back and removed" {
  tab = open_with("fog, 1|haze")
  pick(tab, "haze")
  tab.click("Add a cross-reference…")
  choose(tab, "fog")
  expect rows(tab) == ["fog, 1", "haze. See fog"]
  tab.click(css(".outgoing .heading"))
  expect tab.value("Heading") == "fog" and tab.texts(css(".incoming li")) == ["haze"]
  tab.click(css(".incoming .heading"))
  tab.click("Remove the reference to fog")
  expect rows(tab) == ["fog, 1", "haze"]
}

test "a reference that leads nowhere is struck out, and a general one isn't" {
  tab = open_with("fog, 1. See also and specific fogs; smog")
  pick(tab, "fog, 1. See also smog; and specific fogs")
  expect tab.texts(css(".outgoing .heading")) == ["smog", "and specific fogs"]
  expect tab.texts(css(".outgoing s")) == ["smog"]
}
