// Writes the index as Rich Text, which a word processor opens with real italics and hanging
// indents.
import ./emphasis { Span }
import ./locators { Elision }
import ./paragraph { Paragraph }

// These are in twentieths of a point.
const level_indent = 240
const turnover_indent = 480

pub fn write_rtf(paragraphs: [Paragraph], elision: Elision) -> Text {
  written = paragraphs.map(paragraph => {
    indent = paragraph.item.heading.depth() * level_indent + turnover_indent
    words = paragraph.spans(elision).map(write_span).join("")
    "\\pard\\li{indent}\\fi-{turnover_indent} {words}\\par\n"
  })

  `{\rtf1\ansi\deff0{\fonttbl{\f0\froman Times New Roman;}}` + "\n" + written.join("") + `}`
}

fn write_span(span: Span) -> Text {
  match span.face {
    :plain => escape(span.text)
    :italic => `{\i ` + escape(span.text) + `}`
    :bold => `{\b ` + escape(span.text) + `}`
  }
}

// RTF spells anything but ASCII as signed UTF-16, with a "?" for readers that can't show it.
fn escape(text: Str) -> Text {
  var escaped = ""
  for unit in text.to_utf16() {
    if unit >= 128 {
      escaped.add("\\u{i16.wrap(unit)}?")
    } else {
      if `\{}`.has(u8(unit)) { escaped.add(`\`) }
      escaped.push(u8(unit))
    }
  }

  escaped
}

expect escape(`{a\b} é–𝔸`) == `\{a\\b\} \u233?\u8211?\u-10187?\u-8904?`
