// Some indexes run their subheadings into one paragraph, as in "lamps, 3: gas, 6; oil, 4".
import ./asides { mask_asides }
import ./cross_references { cut_reference }
import ./locators { parse_range }
import ./pasted { PastedLine }
import ./phrase { parse_phrase }
import ./trailing_pages { Habits }
import ./years { first_year }

// This is deeper than any typed indent, so a later line can't land under a run-in subheading.
const subheading_indent = 1000

// Gives each subheading a line of its own. A reference at the end belongs to the heading,
// unless it's all that the last subheading has.
pub fn unfold(line: PastedLine) -> List<PastedLine> {
  masked = mask_asides(line.text)
  (body, reference) = cut_reference(masked)
  var lines = List<PastedLine>(), start = 0
  for end in break_points(body) {
    piece = line.text[start..end].trim()
    start = end + 1
    if edit lines.last() is some(previous) and begins_with_page(piece) {
      previous.text.add(", {piece}")
    } else if not piece.is_empty() {
      lines.push(PastedLine {
        indent: line.indent + min(lines.size, 1) * subheading_indent,
        text: piece,
      })
    }
  }

  if reference.is_empty() { return lines }
  if lines.is_empty() { return [line] }

  // The full stop shows that this "see" isn't part of a name.
  words = line.text[body.size..].trim_start_chars(ascii_set(" ,;:(."))
  last = lines[lines.size - 1]
  indent = 1 + if is_bare(last.text) { last.indent } else { line.indent }
  lines + [PastedLine { indent, text: ". {words}" }]
}

pub fn is_bare(text: Str) -> Bool {
  phrase =
    parse_phrase(text, habits: Habits { omits_first_comma: true, reads_years_as_pages: true })
  phrase.ranges.is_empty() and phrase.targets.is_empty()
}

// Where each piece ends: at the first colon, at each semicolon, and at the end.
fn break_points(body: Str) -> List<Int> {
  var points = List<Int>()
  if body.cut(';').0.cut_text(": ") is (before, some(after))
      and (body.has(';') or not is_subtitle(before, after)) {
    points.push(before.size)
  }

  for at, byte in body.bytes {
    if byte == ';' { points.push(at) }
  }

  points + [body.size]
}

// "Star Wars: A New Hope" is one name.
pub fn is_subtitle(before: Str, after: Str) -> Bool {
  before.get(0) is some('A'..='Z') and after.get(0) is some('A'..='Z') and not before.has(',')
}

pub fn begins_with_page(piece: Str) -> Bool {
  parse_range(piece.cut(',').0) is some(range) and range.first < first_year
}
