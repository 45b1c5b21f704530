// Breaks entries into the lines of a printed column, which is how an index's length is measured.
import ./emphasis { Span }
import ./paragraph { Paragraph }
import ./style { Style }

const level_indent = 2

// A line that runs over is indented further than a subheading, so that it can't be taken for one.
const turnover_indent = 4

pub data Line { indent: Int, spans: List<Span> }

// A word that's wider than the column sticks out, and isn't broken.
pub fn set_lines(paragraph: Paragraph, style: Style) -> List<Line> {
  indent = paragraph.item.heading.depth() * level_indent
  var lines = List<Line>(), used = 0
  for word in take words_of(paragraph.spans(style.elision)) {
    width = word.sum(span => span.text.char_count())
    if used + 1 + width <= style.column_width and edit lines.last() is some(line) {
      line.spans.push(Span { text: " " })
      line.spans.append(word)
      used += 1 + width
    } else {
      start = if lines.is_empty() { indent } else { indent + turnover_indent }
      lines.push(Line { indent: start, spans: word })
      used = start + width
    }
  }

  lines
}

pub fn count_lines(paragraphs: [Paragraph], style: Style) -> Int {
  paragraphs.sum(paragraph => set_lines(paragraph, style).size)
}

// A word can change its face partway, as "*45*," does.
fn words_of(text: [Span]) -> List<List<Span>> {
  var words = List<List<Span>>(), word = List<Span>()
  for span in text {
    for at, piece in span.text.split(' ').list() {
      if at > 0 and not word.is_empty() { words.push(replace(edit word, [])) }
      if not piece.is_empty() { word.push(Span { text: piece, face: span.face }) }
    }
  }

  if not word.is_empty() { words.push(word) }
  words
}
