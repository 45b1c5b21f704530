import test_tabs { BrowserTab, css }
import ../helpers { exported, open_with, pick, set_casing, set_layout }

with test_tabs

fn listed(tab: BrowserTab) -> List<Text> { tab.texts(css(".misread li > *")) }

test "the proof lists the headings that would be misread, until they're reworded" {
  set_time_limit(120s)
  tab = open_with("Boeing, 3|  707, 45|  history, 9|France|  Paris, 4|Italy|  Milan, 6|  Rome, 7")
  tab.click("Proof")
  expect listed(tab) == []
  set_layout(tab, "Run in")
  expect exported(tab)
    == "Boeing, 3|  707, 45|  history, 9|France|  Paris, 4|Italy: Milan, 6; Rome, 7"
  france: List<Text> = ["France", "“France: Paris” would be read as one name."]
  expect listed(tab) == ["Boeing", "“707” would be read as a page."] + france
  tab.click(css(".misread button", text: "Boeing"))
  expect tab.texts(css(".index-card h2")) == ["Boeing"]

  tab.click("Outline")
  pick(tab, "707, 45")
  tab.type("Heading", "model 707")
  tab.click("Save")
  tab.click("Proof")
  expect tab.texts(css(".line > span"))[0] == "Boeing, 3; history, 9; model 707, 45"
  expect listed(tab) == france
}

test "a heading is run in once its reference can't be taken for a subheading's" {
  set_time_limit(120s)
  text = "fuel, 4|lamps, 3. See also fuel|  oil"
  tab = open_with(text)
  set_layout(tab, "Run in")
  pick(tab, "oil")
  tab.click("Proof")
  expect exported(tab) == text
  expect listed(tab) == ["lamps", "Its reference would seem to be that of “oil”."]
  tab.type("Pages", "5")
  tab.click("Save")
  expect exported(tab) == "fuel, 4|lamps, 3; oil, 5. See also fuel"
  expect tab.count(css(".misread")) == 0
}

test "a heading that its capital would get misread is listed as typed, and leads to its card" {
  set_time_limit(120s)
  tab = open_with("france|  Paris, 4")
  set_layout(tab, "Run in")
  tab.click("Proof")
  expect tab.texts(css(".line > span")) == ["france: Paris, 4"] and listed(tab) == []
  set_casing(tab, "Capitalized")
  expect tab.texts(css(".line > span")) == ["France", "Paris, 4"]
  expect listed(tab) == ["france", "“France: Paris” would be read as one name."]
  tab.click(css(".misread button"))
  expect tab.texts(css(".index-card h2")) == ["france"]
}
