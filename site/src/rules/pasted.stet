// Tidies pasted text into one line for each entry.
import ./locators { parse_range }

pub data Line { indent: Int, text: Text }

const bullets: List<Text> = ["- ", "* ", "–", "—", "•"]
const tab_width = 4

pub fn entry_lines(text: Str) -> List<Line> {
  var lines = List<Line>()
  for raw in plain_characters(text).lines() {
    line = measure_indent(raw)
    if line.text.is_empty() { continue }
    if edit lines.last() is some(previous) and runs_over(previous.text, line.text) {
      previous.text.add(" {line.text}")
    } else {
      lines.push(line)
    }
  }

  without_titles(lines)
}

// Word processors add odd spaces, and set "See also" in italics.
fn plain_characters(text: Str) -> Text {
  var plain = text.replace("\u{feff}", "").replace("\r", "\n").replace("\u{2003}", "  ")
  for space in ["\u{a0}", "\u{2002}", "\u{2009}", "\u{202f}"] { plain = plain.replace(space, " ") }
  for see in ["See", "see"] {
    for more in ["", " also", " under", " also under"] {
      for fence in ["*", "_"] {
        plain = plain.replace("{fence}{see}{more}{fence}", "{see}{more}")
      }
    }
  }

  // The italics may run on into a target that's a title.
  for see in [". *See also ", ". *See ", "(*see also ", "(*see "] {
    plain = plain.replace(see, "{see.replace("*", "")}*")
  }

  plain.replace("\t", " ".repeat(tab_width))
}

// A dash or a bullet counts as an indent.
fn measure_indent(raw: Str) -> Line {
  var rest = raw.trim_start()
  while bullets.first_where(it => rest.starts_with(it)) is some(bullet) {
    rest = rest[bullet.size..].trim_start()
  }

  Line { indent: raw.char_count() - rest.char_count(), text: rest.trim_end() }
}

// Whether a line was broken by the edge of its column. A comma isn't enough to go by, since some
// indexes put one after a heading that has only subheadings.
fn runs_over(line: Str, next: Str) -> Bool {
  lowered = line.lower_ascii()
  if [";", ". see", "(see", "see also"].any(end => lowered.ends_with(end)) { return true }
  if lowered.ends_with(",") and lowered.contains(". see ") { return true }
  [",", "-", "–"].any(end => line.ends_with(end))
    and parse_range(next.cut(',').0.cut_text(". ").0) is not none
}

// Drops the word "Index" and the letters that divide it, unless one has subheadings, as "C" might.
fn without_titles(lines: [Line]) -> List<Line> {
  var kept = List<Line>()
  for at, line in lines {
    is_letter = line.text.size == 1 and line.text[0] is 'A'..='Z'
    is_title = is_letter or (at == 0 and line.text.lower_ascii() == "index")
    has_subheadings = lines.get(at + 1) is some(next) and next.indent > line.indent
    if has_subheadings or not is_title { kept.push(line) }
  }

  kept
}
