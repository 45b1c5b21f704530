import ./helpers { read_index }
import ./outline { outline }
import ./rtf { write_rtf }
import ./style { Style }
import ./typeset { set_lines }

// Runs the other entries in after the first.
fn run_together(text: Str) -> Paragraph {
  items = outline(read_index(text), Style {})
  Paragraph { item: items[0], run_in: items[1..] }
}

fn worded(text: Str) -> Text { run_together(text).wording(:chicago) }

test "a semicolon comes before each subheading, or a colon if the heading has no pages" {
  expect worded("lamps, 3|  oil, 4|  gas, 6") == "lamps, 3; gas, 6; oil, 4"
  expect worded("lamps|  oil, 4|  gas, *121-125*") == "lamps: gas, *121–25*; oil, 4"
}

test "a subheading's references are in brackets, and the heading's come last" {
  expect worded("lamps, 3. See towers; fuel|  gas, 6. See peat; coal|  paraffin. See fuel: oil")
    == "lamps, 3; gas, 6 (see also coal; peat); paraffin (see fuel: oil). See also fuel; towers"
  expect worded("towers. See lamps|  stairs. See fuel")
    == "towers: stairs (see fuel). See also lamps"
}

test "the full stop before the heading's references goes by the last subheading" {
  expect worded("lamps, 3. See fuel|  oil, 12ff.") == "lamps, 3; oil, 12ff. See also fuel"
  expect worded("lamps, 3. See fuel|  oil, *12ff.*") == "lamps, 3; oil, *12ff.* See also fuel"
  expect worded("lamps, 3ff. See fuel|  oil, 12") == "lamps, 3ff.; oil, 12. See also fuel"
}

test "a paragraph is one paragraph of the RTF, with see in italics" {
  paragraph = run_together("lamps, *3*. See towers|  gas, 6. See coal|  oil. See *Ark*")
  expect write_rtf([paragraph], :full).lines()[1..] == [
    `\pard\li480\fi-480 lamps, {\i 3}; gas, 6 ({\i see also} coal); oil ({\i see} {\i Ark}). `
      + `{\i See also} towers\par`,
    `}`,
  ]
}

test "a paragraph breaks at spaces, and runs over as an entry does" {
  paragraph = run_together("lamps, 3|  gas, 6. See coal|  oil, 4")
  lines = set_lines(paragraph, Style { column_width: 20 })
  expect lines.map(line => " ".repeat(line.indent) + line.spans.map(span => span.text).join(""))
    == ["lamps, 3; gas, 6", "    (see also coal);", "    oil, 4"]
}
