// Breaks entries into the lines of a printed column, which is how an index's length is measured.
import ./emphasis { Span, without_emphasis }
import ./heading { Heading }
import ./paragraph { Paragraph }
import ./style { Style }

const level_indent = 2

// A line that runs over is indented further than a subheading, so that it can't be taken for one.
const turnover_indent = 4

pub data PrintedLine { indent: Int, spans: List<Span> }

// A paragraph that's being set. `used` is how much of its latest line is full.
pub type Column { width: Int, indent: Int, used: Int = 0, pub readonly line_count: Int = 0 }

pub fn Column.new(heading: Heading, style: Style) -> Column {
  Column { width: style.column_width, indent: heading.depth() * level_indent }
}

// Returns the indent, if the word begins a line. One that's wider than the column sticks out, and
// isn't broken.
fn Column.place(edit self, word_width: Int) -> Int? {
  if @line_count > 0 and @used + 1 + word_width <= @width {
    @used += 1 + word_width
    return none
  }

  start = if @line_count == 0 { @indent } else { @indent + turnover_indent }
  @used = start + word_width
  @line_count += 1
  start
}

pub fn Column.fill(edit self, word_widths: [Int]) {
  for width in word_widths { _ = @place(width) }
}

pub fn set_lines(paragraph: Paragraph, style: Style) -> List<PrintedLine> {
  var lines = List<PrintedLine>(), column = Column(paragraph.item.heading, style)
  for word in take split_into_words(paragraph.spans(style.elision)) {
    if column.place(word.sum(span => span.text.char_count())) is some(indent) {
      lines.push(PrintedLine { indent, spans: word })
    } else {
      edit line = lines[lines.size - 1]
      line.spans.push(Span { text: " " })
      line.spans.append(word)
    }
  }

  lines
}

// These are the lines that Proof shows, and that are counted.
pub fn set_column(paragraphs: [Paragraph], style: Style) -> List<PrintedLine> {
  paragraphs.flat_map(paragraph => set_lines(paragraph, style))
}

pub fn count_lines(paragraphs: [Paragraph], style: Style) -> Int {
  set_column(paragraphs, style).size
}

// The widths of the words that these pieces make. This is much quicker than setting them.
pub fn word_widths(pieces: [Text]) -> List<Int> {
  var widths = List<Int>(), width = 0
  for piece in pieces {
    for c in (if piece.has('*') { without_emphasis(piece) } else { copy piece }).chars {
      if c != ' ' { width += 1 } else if width > 0 { widths.push(replace(edit width, 0)) }
    }
  }

  if width > 0 { widths.push(width) }
  widths
}

// A word can change its face partway, as "*45*," does.
fn split_into_words(text: [Span]) -> List<List<Span>> {
  var words = List<List<Span>>(), word = List<Span>()
  for span in text {
    for at, piece in span.text.split(' ').list() {
      if at > 0 and not word.is_empty() { words.push(replace(edit word, [])) }
      if not piece.is_empty() { word.push(Span { text: piece, face: span.face }) }
    }
  }

  if not word.is_empty() { words.push(word) }
  words
}
