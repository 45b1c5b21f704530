// Reads a pasted index. It never refuses one: what it can't make sense of stays in a heading's
// name.
import json { Json }
import ./cross_references { Target }
import ./heading { Heading }
import ./index { Disorder, Entry, Index }
import ./links { Directory }
import ./locators { is_out_of_order }
import ./name { Name }
import ./pages { Pages }
import ./pasted { PastedLine, entry_lines, may_run_on }
import ./phrase { Phrase, parse_phrase }
import ./run_in { unfold }
import ./trailing_pages { Habits }
import ./years { first_year }

// What comes between a name and its first page.
pub table Separator | label: Str {
  comma             | "Comma"
  space             | "Space"
}

Separator is Json

pub fn guess_separator(text: Str) -> Separator { usual_separator(lines_of(text)) }

// With no separator, it goes by the guess.
pub fn parse_index(text: Str, separator: Separator? = none) -> Index {
  lines = lines_of(text)
  placed = place_phrases(lines, find_habits(lines, separator else usual_separator(lines)))
  var index = Index()
  for (heading, phrase) in placed {
    var entry = Entry(phrase.name, Pages.of(phrase.ranges))
    if is_out_of_order(phrase.ranges) {
      entry.disorders.push(Disorder { pasted_under: heading, ranges: phrase.ranges })
    }

    index.file(heading, entry)
  }

  // A reference can point forward, so these wait until every heading is known.
  directory = Directory(index.entries.keys())
  for (heading, phrase) in placed {
    index.file(heading, Entry { targets: directory.resolve(phrase.targets) })
  }

  index
}

// Whether two passages would be read alike with Comma, and would show the same habits to the rest
// of their index.
pub fn are_read_alike(first: Str, second: Str) -> Bool { reading(first) == reading(second) }

fn reading(text: Str) -> (Habits, Map<Heading, Phrase>) {
  lines = lines_of(text)
  habits = find_habits(lines, :comma)
  var phrases = Map<Heading, Phrase>()
  for (heading, phrase) in place_phrases(lines, habits) {
    edit whole = phrases.get_or_insert(heading, Phrase { name: Name { text: heading.name() } })
    whole.ranges.extend(phrase.ranges)
    whole.targets.extend(phrase.targets)
  }

  (habits, phrases)
}

// Whether a line may be read as part of the entry above it, as "see fog" is, or may take in the
// line below, as "oil;" does.
pub fn is_loose(text: Str) -> Bool {
  entry_lines(text).any(line => line.indent > 0 or may_run_on(line.text) or may_have_no_name(line))
}

fn may_have_no_name(line: PastedLine) -> Bool {
  // "see fog, 3" has a name, but it wouldn't if a fold put page 1200 after that.
  if line.text.trim_start_chars(ascii_set(" ,;:(.")).lower_ascii().starts_with("see ") {
    return true
  }

  pieces = unfold(line)
  first = pieces.first() else return true
  parse_phrase(first.text, habits: Habits { reads_years_as_pages: true }).name.text.is_empty()
}

fn lines_of(text: Str) -> List<PastedLine> { entry_lines(text).flat_map(unfold) }

// Each line goes under the nearest one above it that's indented less.
fn place_phrases(lines: [PastedLine], habits: Habits) -> List<(Heading, Phrase)> {
  var placed = List<(Heading, Phrase)>(), above = List<(Int, Heading)>()
  for line in lines {
    phrase = parse_phrase(line.text, habits: habits)
    name = phrase.name.text
    parent = above.last_where(((indent, _)) => indent < line.indent).map(it => copy it.1)
    if name.is_empty() and above.first() is some((_, main)) {
      // This is a reference on a line of its own, where "See under" had no name to go by.
      owner = parent else main
      targets = phrase.targets.map(it => Target { ..it, source: owner.name() })
      placed.push((owner, Phrase { ..phrase, targets }))
      continue
    }

    heading = Heading.under(parent, if name.is_empty() { line.text } else { name })
    above.retain(((indent, _)) => indent < line.indent)
    above.push((line.indent, heading))
    placed.push((heading, phrase))
  }

  placed
}

fn find_habits(lines: [PastedLine], separator: Separator) -> Habits {
  omits_first_comma = separator == :space
  Habits {
    omits_first_comma,
    reads_years_as_pages: lines.any(
      line => shows_high_pages(line.text, omits_first_comma: omits_first_comma)
    ),
    omits_first_space: not omits_first_comma and lines.any(line => omits_first_space(line.text)),
  }
}

fn usual_separator(lines: [PastedLine]) -> Separator {
  // Until one habit is known, it can hide the pages that would show the other.
  reads_years_as_pages = lines.any(line => shows_high_pages(line.text))
  var with_comma = 0, without_comma = 0
  for line in lines {
    strict = parse_phrase(line.text, habits: Habits { reads_years_as_pages })
    loose =
      parse_phrase(line.text, habits: Habits { omits_first_comma: true, reads_years_as_pages })
    if loose.ranges.size > strict.ranges.size {
      without_comma += 1
    } else if not strict.ranges.is_empty() {
      with_comma += 1
    }
  }

  if without_comma > max(with_comma, 1) { :space } else { :comma }
}

// A year would come straight after the name, and not after another page.
fn shows_high_pages(text: Str, omits_first_comma: Bool = false) -> Bool {
  if not has_four_digits(text) { return false }
  ranges =
    parse_phrase(text, habits: Habits { omits_first_comma, reads_years_as_pages: true }).ranges
  numbers = ranges.filter(range => not range.marking.is_insert())
  numbers.size > 1 and numbers[numbers.size - 1].first >= first_year
}

fn has_four_digits(text: Str) -> Bool {
  var run = 0
  for byte in text.bytes {
    run = if byte.is_digit() { run + 1 } else { 0 }
    if run == 4 { return true }
  }

  false
}

// Whether this is like "fog,12".
fn omits_first_space(text: Str) -> Bool {
  (name, some(pages)) = text.cut(',') else return false
  pages.get(0) is some('0'..='9')
    and name.bytes.last() is not some('0'..='9')
    and parse_phrase(name).ranges.is_empty()
}
