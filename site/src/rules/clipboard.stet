// A word processor copies an index twice: as plain text, which has its lines, and as HTML, which
// has the italics that mark illustrations and the margins that mark subheadings. This combines the
// two.
import html { Tag }
import ./cross_references { cut_reference }
import ./emphasis { Face }
import ./locators { parse_range }
import ./punctuation { cut_closing_marks }

data Format {
  is_italic: Bool = false,
  is_bold: Bool = false,
  indent: Int = 0,
  is_hidden: Bool = false,
}

fn Format.face(self) -> Face {
  if @is_italic { :italic } else if @is_bold { :bold } else { :plain }
}

// One of a tag's own styles, such as "font-style: italic".
data Declaration { property: Text, value: Text }

// `gap` is the face of the last space before it.
data Letter { char: Char, format: Format, gap: Face }

const page_ends = ascii_set(",;\t")
const loose_ends = ascii_set(" ,;.(\t")
const font_words: List<Text> = ["normal", "italic", "oblique", "small-caps", "bold", "bolder"]

const points_per_space = 6.0
const points_per_unit: List<(Text, F64)> = [("pt", 1.0), ("px", 0.75), ("in", 72.0), ("cm", 28.35)]

// If the two copies don't have the same letters, the plain one is used as it is.
pub fn with_formatting(plain: Str, markup: Str) -> Text {
  formatted = letters_of(markup)
  if formatted.map(letter => letter.char) != plain.char_list().filter(is_visible) { return plain }

  var lines = List<Text>(), used = 0
  for line in plain.split('\n') {
    count = line.char_list().count(is_visible)
    lines.push(mark_line(line, formatted[used..used + count]))
    used += count
  }

  lines.join("\n")
}

fn is_visible(c: Char) -> Bool { not c.is_space() and c != '\u{a0}' }

fn letters_of(markup: Str) -> List<Letter> {
  var letters = List<Letter>(), open = List<(Text, Format)>(), gap = Face.plain
  for token in html.tokenizer(markup) {
    // A paragraph may be left for the next one to close.
    if token is :start(tag) and tag.name == "p" and open.last()?.0 == "p" { _ = open.pop() }
    format = copy (open.last()?.1 else Format {})
    match token {
      :start(tag) => if not html.is_void(tag.name) { open.push((tag.name, format.inside(tag))) }
      :end(name) => open.truncate(open.find_last_where(it => it.0 == name) else open.size)
      :text(text) if not format.is_hidden => for char in text.chars {
        if is_visible(char) {
          letters.push(Letter { char, format, gap })
        } else {
          gap = format.face()
        }
      }
      else => {}
    }
  }

  letters
}

// A style outranks its tag, as in the <b> that Google Docs wraps all that it copies in.
fn Format.inside(self, tag: Tag) -> Format {
  style = declarations(tag)
  var is_italic = @is_italic or ["i", "em"].has(tag.name)
  var is_bold = @is_bold or ["b", "strong"].has(tag.name)
  for Declaration { property, value } in style {
    words = face_words(value)
    is_inherited = ["inherit", "unset"].has(value)
    if ["font", "font-style"].has(property) {
      is_italic = if is_inherited {
        @is_italic
      } else {
        words.has("italic") or words.has("oblique")
      }
    }

    if ["font", "font-weight"].has(property) {
      is_bold = if is_inherited { @is_bold } else { words.any(is_heavy) }
    }
  }

  Format {
    is_italic,
    is_bold,
    indent: if tag.name == "p" { paragraph_indent(tag, style) } else { @indent },
    is_hidden: @is_hidden or ["style", "script", "title"].has(tag.name),
  }
}

// In "italic 12pt Gill Sans Bold", what follows the size is only a name.
fn face_words(value: Str) -> List<Str> {
  words = value.words().list()
  size_at = words.find_where(word => not font_words.has(word) and word.to_int() is none)
  words[..size_at else words.size]
}

fn is_heavy(weight: Str) -> Bool {
  ["bold", "bolder"].has(weight) or (weight.to_int() is some(number) and number >= 600)
}

// Each of these overrides those before it.
fn declarations(tag: Tag) -> List<Declaration> {
  style = (tag.get("style") else "").lower_ascii()
  style.split(';').list().sorted_by(it => it.has('!')).filter_map(it => {
    (property, value) = it.cut('!').0.cut(':')
    Declaration { property: property.trim(), value: (try value).trim() }
  })
}

// Returns a number of spaces. Word's own index styles have their level in their name.
fn paragraph_indent(tag: Tag, style: [Declaration]) -> Int {
  if tag.get("class")?.strip_prefix("MsoIndex")?.to_int() is some(level) and 1 <= level <= 9 {
    return 2 * (level - 1)
  }

  ((points(style, "margin-left") + points(style, "text-indent")) / points_per_space).round()
    .to_int_clamped(0, 40)
}

fn points(style: [Declaration], property: Str) -> F64 {
  length = style.last_where(it => it.property == property)?.value else return 0.0
  (unit, scale) = points_per_unit.first_where(it => length.ends_with(it.0)) else return 0.0
  (length.trim_suffix(unit).to_float() else 0.0) * scale
}

fn mark_line(line: Str, visible: [Letter]) -> Text {
  var faces = List<(Char, Face)>(), seen = 0
  for c in line.chars {
    coming = visible.get(seen)?.format.face() else :plain
    is_inside = is_visible(c) or (faces.last()?.1 == coming and visible.get(seen)?.gap == coming)
    faces.push((c, if is_inside { coming } else { :plain }))
    if is_visible(c) { seen += 1 }
  }

  indent = " ".repeat(visible.first()?.format.indent else 0)
  indent + faces.chunks_by(it => it.1).map(mark_run).join("")
}

// Each page gets marks of its own, and so does a reference. A title keeps its punctuation.
fn mark_run(run: [(Char, Face)]) -> Text {
  (text, face) = (run.map(it => "{it.0}").join(""), run[0].1)
  if face == :plain { return text }
  var marked = "", start = 0
  for at, byte in text.bytes {
    may_end_page = page_ends.has(byte)
      or text.bytes[at..].starts_with("  ")
      or (byte == ' ' and closes_on_punctuation(text[..at]))
    if not may_end_page and byte is not '.' | '(' { continue }
    (before, after) = (text[start..at], text[at + 1..].trim_start())
    if after.lower_ascii().cut(' ').0 == "see"
        or (may_end_page and (is_page(before) or is_page(after.cut_in(page_ends).0))) {
      marked.add(fence(before, face))
      start = at
    }
  }

  marked + fence(text[start..], face)
}

// Whether this ends like “To Autumn,” or “To Autumn.”
fn closes_on_punctuation(text: Str) -> Bool {
  (start, marks) = cut_closing_marks(text)
  not marks.is_empty() and start.bytes.last() is some(',' | '.')
}

fn is_page(text: Str) -> Bool {
  parse_range(cut_reference("{text} ").0.trim_chars(loose_ends)) is not none
}

// Bold means something on a page number, and on a heading it's only design.
fn fence(text: Str, face: Face) -> Text {
  rest = text.trim_start_chars(loose_ends)
  var words = rest.trim_end_chars(loose_ends)
  if not words.has('(') { words = words.trim_suffix(")") }
  if cut_closing_marks(words).0.is_empty() or (face == :bold and not is_page(words)) { return text }
  "{text[..text.size - rest.size]}{face.fence}{words}{face.fence}{rest[words.size..]}"
}
