// Tidies pasted text into one line for each entry.
import ./cross_references { cut_reference }
import ./emphasis { Face }
import ./locators { dashes, parse_range }
import ./punctuation { ends_in_comma, ends_in_stop }

pub data PastedLine { indent: Int, text: Text }

const bullets: List<Text> = ["- ", "* ", "–", "—", "•"]
const tab_width = 4

// What may follow a page: another page, a subheading or a cross-reference.
const page_stops: List<Text> = [",", ";", ": ", " see ", "(see ", ".see "]

const see_spellings: List<Text> = [
  "See also under", "see also under", "See also", "see also", "See under", "see under", "See",
  "see",
]

// No entry ends in one of these.
const unfinished_endings: List<Text> = [";", "(see", "see also", "see under", "see also under"]

pub fn entry_lines(text: Str) -> List<PastedLine> {
  var lines = List<PastedLine>()
  for raw in plain_characters(text).lines() {
    line = measure_indent(raw)
    if line.text.is_empty() { continue }
    margin = lines.first()?.indent else 0
    if edit lines.last() is some(previous)
        and not ends_subheading(previous, raw, margin)
        and rejoin(previous.text, line.text) is some(whole) {
      previous.text = whole
    } else {
      lines.push(line)
    }
  }

  without_titles(lines)
}

// Word processors add odd spaces, and set "See also" in italics.
fn plain_characters(text: Str) -> Text {
  var plain = text.replace("\u{feff}", "").replace("\r", "\n").replace("\u{2003}", "  ")
  for space in ["\u{a0}", "\u{2002}", "\u{2009}", "\u{202f}"] { plain = plain.replace(space, " ") }
  plain_see(plain).replace("\t", " ".repeat(tab_width))
}

// Takes the emphasis, and any colon, off the words that begin a reference.
fn plain_see(text: Str) -> Text {
  if not text.contains("ee") or text.bytes.find_in(ascii_set("*_:")) is none { return text }
  var plain = text.replace("ee* *also", "ee also").replace("ee* *under", "ee under")
  for see in see_spellings {
    for fence in ["**", "*", "_"] {
      plain = plain.replace("{fence}{see}{fence}", see).replace("{fence}{see}:{fence}", see)
    }
  }

  // The italics may run on into a target. A bare "See" may begin a title, or end a name.
  for see in see_spellings.filter(it => it != "See") {
    plain = plain.replace("**{see} ", "{see} **").replace("*{see} ", "{see} *")
  }

  for see in [", see", "; see", "(see", "See also", "see also"] {
    plain = plain.replace("{see}:", see)
  }

  replace_after_stop(replace_after_stop(plain, " See:", " See"), " *See ", " See *")
}

fn replace_after_stop(text: Str, part: Str, by: Str) -> Text {
  var replaced = ""
  for at, piece in text.split_text(part) {
    if at > 0 {
      replaced.add(if ends_in_stop(replaced) { by } else { part })
    }

    replaced.add(piece)
  }

  replaced
}

// A dash or a bullet counts as an indent.
fn measure_indent(raw: Str) -> PastedLine {
  var rest = raw.trim_start()
  while bullets.first_where(it => rest.starts_with(it)) is some(bullet) {
    rest = rest[bullet.size..].trim_start()
  }

  PastedLine { indent: raw.char_count() - rest.char_count(), text: rest.trim_end() }
}

// Where subheadings are indented, a line that runs over is indented further, and has no bullet.
fn ends_subheading(line: PastedLine, next: Str, margin: Int) -> Bool {
  line.text.ends_with(";")
    and line.indent > margin
    and (measure_indent(next).indent <= line.indent
      or bullets.any(it => next.trim_start().starts_with(it)))
}

// If this line would take in any other, it would take in a page.
pub fn may_run_on(line: Str) -> Bool {
  Face.all.any(face => rejoin(line, "{face.fence}1{face.fence}") is not none)
}

// Makes one line of two, if they were broken by the edge of their column.
fn rejoin(line: Str, next: Str) -> Text? {
  // A word processor's italics stop at the break and start again, as in "*124–*" and "*27*".
  for face in Face.all {
    start = line.strip_suffix(face.fence) else continue
    rest = next.strip_prefix(face.fence) else continue
    dash = open_range_dash(start) else continue

    // The second half may have a leading zero, as in "101–09".
    if opens_with_page(rest.trim_start_chars(ascii_set("0"))) {
      return if start.ends_with(" {dash}") { "{start} {rest}" } else { "{start}{rest}" }
    }
  }

  if runs_over(line, next) { "{line} {next}" } else { none }
}

// Whether a line was broken between words. A comma isn't enough to go by, since some indexes put
// one after a heading that has only subheadings.
fn runs_over(line: Str, next: Str) -> Bool {
  lowered = line.lower_ascii()
  if lowered == "see" or unfinished_endings.any(end => lowered.ends_with(end)) { return true }
  if lowered.strip_suffix(" see") is some(start) {
    if ends_in_stop(start) { return true }
    if ends_in_comma(start) or start.ends_with(";") {
      return not cut_reference("{line} {next}").1.is_empty()
    }
  }

  if lowered.ends_with(",") and has_see_after_stop(lowered) { return true }
  if ends_in_comma(line) { return opens_with_page(next) }

  // A name such as "post-1945" can be broken at its dash too.
  ["-", "–"].any(end => line.ends_with(end))
    and parse_range(next.cut(',').0.cut_text(". ").0) is not none
}

fn has_see_after_stop(lowered: Str) -> Bool {
  pieces = lowered.split_text(" see ")
  pieces[..pieces.size - 1].any(piece => ends_in_stop(piece))
}

fn final_dash(text: Str) -> Text? { dashes.first_where(dash => text.ends_with(dash)) }

// The dash that a line ends in, if it comes after a page and not after a name.
fn open_range_dash(line: Str) -> Text? {
  dash = try final_dash(line)
  pieces = line.trim_suffix(dash).split_in(ascii_set(",;:"))
  words = pieces[pieces.size - 1].words().list()
  if words.any(word => parse_range(word) is not none) { dash } else { none }
}

fn opens_with_page(line: Str) -> Bool {
  lowered = "{line.lower_ascii()} "
  end = page_stops.filter_map(stop => lowered.bytes.find_bytes(stop)).min() else line.size
  first = line[..end]

  // This punctuation is inside a title, such as "*2001: A Space Odyssey*".
  if line.get(end) is some(':' | ';') and first.starts_with("*") and first.count("*") == 1 {
    return false
  }

  // The page may begin a range that's broken in its turn.
  [first.trim_suffix(final_dash(first) else ""), first.cut_text(". ").0].any(
    page => parse_range(page) is not none
  )
}

// Drops the word "Index" and the letters that divide it, unless one has subheadings, as "C" might.
fn without_titles(lines: [PastedLine]) -> List<PastedLine> {
  var kept = List<PastedLine>()
  for at, line in lines {
    is_letter = line.text.size == 1 and line.text[0] is 'A'..='Z'
    is_title = is_letter or (at == 0 and line.text.lower_ascii() == "index")
    has_subheadings = lines.get(at + 1) is some(next) and next.indent > line.indent
    if has_subheadings or not is_title { kept.push(line) }
  }

  kept
}
