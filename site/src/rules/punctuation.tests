import ./clipboard { with_formatting }
import ./heading { Heading }
import ./helpers { export_text, printed, read_back, read_index }
import ./index { Index }
import ./locators { parse_pages, write_pages }
import ./reader { Separator }
import ./style { Layout, Style }

// Each is given as it's typed before a page, and as it's then printed. A "#" is the title.
const forms: List<(Text, Text)> = [
  ("“#,”", "“#,”"),
  ("\"#,\"", "\"#,\""),
  ("‘#,’", "‘#,’"),
  ("'#,'", "'#,'"),
  ("*#,*", "*#*,"),
  ("Keats’s “#,”", "Keats’s “#,”"),
  ("“On ‘#,’”", "“On ‘#,’”"),
  ("“On ‘#’,”", "“On ‘#’,”"),
  ("*“#,”*", "*“#,”*"),
  ("“On *#,*”", "“On *#*,”"),
]

fn pasted(text: Str, separator: Separator = :comma) -> Index {
  read_index(text, separator: separator)
}

test "a comma inside a title's closing marks is the one before its pages" {
  (typed, meant) = each(forms)
  title = each(
    "To Autumn",
    "Apollo 11",
    "Eats, Shoots",
    "Pamela; or, Virtue",
    "Ode: A Fragment",
    "Come See It",
  )
  pages = each("50", "xii, *50*, 52–54", "*145*", "plate 2", "98 n. 3, 120")
  name = typed.replace(",", "").replace("#", title)
  entry = "{meant.replace("#", title)} {pages}"
  for gap in [" ", "  ", "\n      "] {
    line = "{typed.replace("#", title)}{gap}{pages}"
    for separator in Separator.all {
      index = pasted("{line}. See also zinc|zinc, 3|  {line}", separator: separator)
      expect printed(index) == "{entry}. See also zinc|zinc, 3|  {entry}"
      for heading in [Heading.main(name), Heading.main("zinc").child(name)] {
        expect index.entries.get(heading)?.pages == parse_pages(pages)
      }

      if gap == " " {
        expect Layout.all.all(layout => read_back(index, Style { layout }) == index)
      }
    }
  }
}

test "where no page follows a title, it's printed without its comma" {
  (typed, meant) = each(forms)
  (title, name) = (typed.replace("#", "Ode"), typed.replace(",", "").replace("#", "Ode"))
  entry = "{meant.replace("#", "Ode")} 50"
  (text, wanted) = each(
    ("a. See {name}|{title} 50", "a. See {name}|{entry}"),
    ("a. See {title}|{title} 50", "a. See {name}|{entry}"),
    ("a. See {title}", "a. See {name}"),
    ("a, 1; b (see {name})|{title} 50", "a, 1|  b. See {name}|{entry}"),
    ("a. See {name}: b|{title} 50: b, 4", "a. See {name}: b|{entry}|  b, 4"),
    ("a, 1|{title} see a", "a, 1|{name}. See a"),
    ("a, 1|{title} see|    a", "a, 1|{name}. See a"),
    ("a, 1|{title} (see also a), 50", "a, 1|{entry}. See also a"),
    ("{title}|  drafts, 4", "{name}|  drafts, 4"),
    ("{name}|  drafts, 4|{title} 50", "{entry}|  drafts, 4"),
    ("{title} 50: Byron on, 4", "{entry}|  Byron on, 4"),
  )
  index = pasted(text)
  expect printed(index) == wanted
  expect printed(read_back(index, Style { layout: each(Layout.all) })) == wanted
}

test "a comma that isn't before a title's pages stays where it is" {
  (line, name) = each(
    ("“Ode,” by Keats, 5", "“Ode,” by Keats"),
    ("*Titanic,* the ship, 5", "*Titanic,* the ship"),
    ("“Ode,” 1819, 5", "“Ode,” 1819"),
    ("“Ode,” “Sonnet,” 5", "“Ode,” “Sonnet”"),
    ("On “Ode,” again: A Study, 5", "On “Ode,” again: A Study"),
    ("“,”, 5", "“,”"),
    ("operator \",\", 5", "operator \",\""),
    ("class of, ’69, 5", "class of, ’69"),
  )
  index = pasted(line)
  expect printed(index) == line and index.entries.keys() == [Heading.main(name)]
}

expect printed(pasted(each("“Ode,”50,52", "“Ode,”, 50, 52"))) == "“Ode,” 50, 52"
expect printed(pasted("“Ode”, 50|“Sonnet,” 52")) == "“Ode”, 50|“Sonnet,” 52"
expect pasted("a. See “Ode,”|*Ode*, 2|“Ode,” 50").targets() == [Heading.main("“Ode”")]
expect printed(pasted("fog,*45*,*47*")) == "fog, *45*, *47*"
expect printed(pasted("Apostolic See and “Rome,” 12")) == "Apostolic See and “Rome,” 12"

test "a comma inside a page's italics or bold comes before the next page" {
  fence = each("*", "**")
  pages = "#12,# 14, #16, 18,# #20#".replace("#", fence)
  meant = "#12#, 14, #16#, #18#, #20#".replace("#", fence)
  expect printed(pasted("fog, {pages}")) == "fog, {meant}"
  expect write_pages(parse_pages(pages), :full) == meant
}

test "a formatted page keeps its mark after a comma inside quotation marks" {
  (markup, meant) = each(
    ("“<i>Ode,</i>” 50", "“*Ode*,” 50"),
    ("<i>“Ode,” 50</i>", "*“Ode,”* *50*"),
    ("<b>“Ode,” 50</b>", "“Ode,” **50**"),
    ("“Ode<i>,” 50</i>", "“Ode,” *50*"),
  )
  expect printed(pasted(with_formatting("“Ode,” 50", markup))) == meant
}

test "a full stop inside closing marks is the only one before a reference" {
  entry = each(
    "“Ode.”",
    "\"Ode.\"",
    "‘Ode.’",
    "'Ode.'",
    "*Ode.*",
    "“*Ode.*”",
    "wax, *12ff.*",
    "wax, **12ff.**",
  )
  see = if entry.starts_with("wax") { "See also" } else { "See" }
  (reference, target) = each(
    (" # Keats", "Keats"),
    (". # Keats", "Keats"),
    (" *#* Keats", "Keats"),
    (" *# Keats*", "*Keats*"),
    (" #\n    Keats", "Keats"),
    (" # Keats: odes; Psalms, 23", "Keats: odes; Psalms, 23"),
  )
  index = pasted("{entry}{reference.replace("#", see)}")
  expect printed(index) == "{entry} {see} {target}" and index.entries.size == 1
  expect read_back(index, Style { layout: each(Layout.all) }) == index
}

expect printed(pasted("“Ode”. See Keats")) == "“Ode”. See Keats"

test "run in, the last subheading's full stop serves for the heading's reference" {
  index = pasted("a, 1|wax, 3. See also a|  “Ode,” *12ff.*")
  expect export_text(index, Style { layout: :run_in })
    == "a, 1\nwax, 3; “Ode,” *12ff.* See also a\n"
}
