import test_tabs { BrowserTab, css, open_tab }
import ../helpers { exported, open_paste_dialog, open_with, paste, paste_index, rows }

with test_tabs

test "a pasted index is kept in the chosen order" {
  tab = open_with("Newark, 3|New York, 9-12, 11-14")
  expect rows(tab) == ["New York, 9–14", "Newark, 3"]
  expect tab.is_visible("2 entries · 2 lines")
  tab.click("Letter by letter")
  expect rows(tab) == ["Newark, 3", "New York, 9–14"]
}

test "pasting over an index can be undone and redone" {
  tab = open_with("fog, 1")
  tab.click("Undo that")
  expect rows(tab)[0].starts_with("acetylene") and tab.is_disabled("Undo")
  tab.press("control+shift+z")
  expect rows(tab) == ["fog, 1"] and tab.is_disabled("Redo")
}

test "the preview changes nothing, and an empty index can't be checked" {
  tab = open_with("fog, 1")
  tab.click("Paste an index")
  expect tab.is_disabled("Check 0 entries")
  tab.type("Text of the index", "lamps: oil, 4; gas, 2")
  expect tab.texts(css(".preview .entry")) == ["lamps", "gas, 2", "oil, 4"]
  tab.click("Cancel")
  expect rows(tab) == ["fog, 1"]
}

test "a text file can be opened, and any other is explained" {
  tab = open_tab("/")
  tab.add_file("index.doc", "application/msword", [0xd0, 0xcf, 0xff])
  tab.add_file("index.txt", "text/plain", "fog, 1".bytes)
  tab.click("Paste an index")
  tab.type(css("input[type=file]"), "index.doc")
  expect tab.has_text(css("dialog"), "isn't plain UTF-8 text")
  tab.type(css("input[type=file]"), "index.txt")
  tab.click("Check 1 entry")
  expect rows(tab) == ["fog, 1"]
}

test "italics survive a paste from a word processor" {
  tab = open_paste_dialog()
  tab.type("Text of the index", "écueil, 2\n")
  paste(tab, "fog, 1, 4", html: "<p>fog, 1, <i>4</i></p>")
  expect tab.value("Text of the index") == "écueil, 2\nfog, 1, *4*"
}

test "an index can be pasted and checked with only a keyboard" {
  tab = open_paste_dialog()
  paste(tab, "fog, 1")
  tab.press("escape")
  for _ in 0..5 { tab.press("tab") }
  expect tab.is_visible("Check 1 entry") and tab.is_focused("Check 1 entry")
  tab.press("enter")
  expect rows(tab) == ["fog, 1"]
}

test "a paste with italics goes where the caret is, however the lines before it ended" {
  end = each("\r\n", "\r", "\n")
  tab = open_tab("/")
  tab.add_file("index.txt", "text/plain", "ale, 1{end}bière, 2{end}fog, 123{end}".bytes)
  tab.click("Paste an index")
  tab.type(css("input[type=file]"), "index.txt")
  paste(tab, "haze, 4{end}", html: "haze, <i>4</i>")
  paste(tab, "mist, 5", html: "mist, <i>5</i>")
  expect tab.value("Text of the index") == "ale, 1\nbière, 2\nfog, 123\nhaze, *4*\nmist, *5*"
}

fn reading(tab: BrowserTab) -> List<Text> {
  tab.texts(css("[aria-label='Before the first page'] [aria-pressed=true]"))
}

test "a wrong guess at what comes before the first page can be corrected, and Changes agrees" {
  lines: List<Text> = [
    "Apollo 8, 12, 14",
    "Apollo 11, 20–25",
    "Apollo 13, 40",
    "Armstrong, Neil, 21",
  ]
  tab = open_paste_dialog()
  paste(tab, lines.join("\n"))
  expect reading(tab) == ["Space"]
  tab.click("Comma")
  expect tab.texts(css(".preview .entry")) == lines
  tab.click("Check 4 entries")
  expect tab.is_visible("No queries are left.")
  tab.reload()
  tab.click("Changes")
  expect tab.is_visible("Nothing has been changed yet.") and tab.count(css(".audit")) == 0
}

test "the choice shows the guess until it's made, and then stays while the text is edited" {
  tab = open_paste_dialog()
  tab.type("Text of the index", "fog 12, 14\nhaze 3")
  expect reading(tab) == ["Space"]
  tab.type("Text of the index", "fog 12, 14")
  expect reading(tab) == ["Comma"] and tab.texts(css(".preview .name")) == ["fog 12"]
  tab.click("Space")
  expect tab.texts(css(".preview .entry")) == ["fog, 12, 14"]
  tab.type("Text of the index", "fog 12, 14\ngulls, 5")
  expect reading(tab) == ["Space"]
  expect tab.texts(css(".preview .entry")) == ["fog, 12, 14", "gulls, 5"]
}

test "whatever the other lines suggest, the choice decides how a line is read, everywhere" {
  set_time_limit(120s)
  (choice, name) = each(("Comma", "Apollo 11"), ("Space", "Apollo"))
  others = each("ale 1\nbeer 2\ncider 3", "ale, 1\nbeer, 2\ncider, 3")
  tab = open_paste_dialog()

  // An empty text is guessed to have commas, so this also chooses what's shown already.
  tab.click(choice)
  paste(tab, "Apollo 11, 20\n{others}")
  expect reading(tab) == [choice] and tab.texts(css(".preview .name"))[1] == name
  tab.click("Check 4 entries")
  tab.reload()
  expect tab.texts(css(".entries .name"))[1] == name
  tab.click("Changes")
  expect tab.is_visible("Nothing has been changed yet.") and tab.count(css(".audit")) == 0
}

test "a page that's shown upright and light is pasted with no mark" {
  set_time_limit(120s)
  (markup, meant) = each(
    (
      "<p class=MsoNormal>fog, <span style='mso-bidi-font-style:italic'>12, </span>"
        + "<i style='mso-bidi-font-style:normal'>14</i></p>",
      "fog, 12, *14*",
    ),
    ("<p>fog, <i>12<span style='font-style:normal'>, 14</span></i></p>", "fog, *12*, 14"),
    ("<b>fog, <span style='font-weight:normal'>12, </span>14</b>", "fog, 12, **14**"),
  )
  tab = open_paste_dialog()
  paste(tab, "fog, 12, 14", html: markup)
  tab.click("Check 1 entry")
  expect exported(tab) == meant
}

test "levels can be shown by bullets, or by a word processor's margins" {
  set_time_limit(120s)
  tab = open_with("lamps, 3|• gas, 6|• oil, 4|• • whale, 5|towers, 2|- stairs, 9")
  expect exported(tab) == "lamps, 3|  gas, 6|  oil, 4|    whale, 5|towers, 2|  stairs, 9"

  markup = "<p>fog, 1</p><p style='margin-left:16px'>bells, 2</p>"
    + "<p style='margin-left:1cm'>bronze, <i>3</i></p>"
  paste_index(tab, "fog, 1|bells, 2|bronze, 3", html: markup)
  expect exported(tab) == "fog, 1|  bells, 2|    bronze, *3*"
}
