// Reads a pasted index. It never refuses one: what it can't make sense of stays in a heading's
// name.
import ./heading { Heading }
import ./index { Disorder, Entry, Index }
import ./links { Directory }
import ./locators { is_out_of_order }
import ./pages { Pages }
import ./pasted { Line, entry_lines }
import ./phrase { Habits, Phrase, Target, parse_phrase }
import ./run_in { unfold }

pub fn parse_index(text: Str) -> Index {
  placed = place_phrases(entry_lines(text).flat_map(unfold))
  var index = Index()
  for (heading, phrase) in placed {
    var entry = Entry { pages: Pages.of(phrase.ranges) }
    if is_out_of_order(phrase.ranges) {
      entry.disorders.push(Disorder { pasted_under: heading, ranges: phrase.ranges })
    }

    index.file(heading, entry)
  }

  // A reference can point forward, so these wait until every heading is known.
  directory = Directory(index.entries.keys())
  for (heading, phrase) in placed {
    index.file(heading, Entry {
      targets: phrase.targets.flat_map(typed => directory.resolve(typed)),
    })
  }

  index
}

// Each line goes under the nearest one above it that's indented less.
fn place_phrases(lines: [Line]) -> List<(Heading, Phrase)> {
  habits = find_habits(lines)
  var placed = List<(Heading, Phrase)>(), above = List<(Int, Heading)>()
  for line in lines {
    phrase = parse_phrase(line.text, habits: habits)
    parent = above.last_where(((indent, _)) => indent < line.indent).map(it => copy it.1)
    if phrase.name.is_empty() and above.first() is some((_, main)) {
      // This is a reference on a line of its own, where "See under" had no name to go by.
      owner = parent else main
      targets = phrase.targets.map(it => Target { ..it, source: owner.name() })
      placed.push((owner, Phrase { ..phrase, targets }))
      continue
    }

    heading = Heading.under(parent, if phrase.name.is_empty() { line.text } else { phrase.name })
    above.retain(((indent, _)) => indent < line.indent)
    above.push((line.indent, heading))
    placed.push((heading, phrase))
  }

  placed
}

// Until one habit is known, it can hide the pages that would show the other.
fn find_habits(lines: [Line]) -> Habits {
  is_long_book = lines.any(line => shows_long_book(line.text))
  if not mostly_omit_first_comma(lines, is_long_book) {
    return Habits {
      is_long_book,
      omits_first_space: lines.any(line => omits_first_space(line.text)),
    }
  }

  Habits {
    omits_first_comma: true,
    is_long_book: lines.any(line => shows_long_book(line.text, omits_first_comma: true)),
  }
}

fn mostly_omit_first_comma(lines: [Line], is_long_book: Bool) -> Bool {
  var with_comma = 0, without_comma = 0
  for line in lines {
    strict = parse_phrase(line.text, habits: Habits { is_long_book })
    loose = parse_phrase(line.text, habits: Habits { omits_first_comma: true, is_long_book })
    if loose.ranges.size > strict.ranges.size {
      without_comma += 1
    } else if not strict.ranges.is_empty() {
      with_comma += 1
    }
  }

  without_comma > max(with_comma, 1)
}

// A year would come straight after the name, and not after another page.
fn shows_long_book(text: Str, omits_first_comma: Bool = false) -> Bool {
  ranges = parse_phrase(text, habits: Habits { omits_first_comma, is_long_book: true }).ranges
  numbers = ranges.filter(range => not range.marking.is_insert())
  numbers.size > 1 and numbers[numbers.size - 1].first >= 1000
}

// Whether this is like "fog,12".
fn omits_first_space(text: Str) -> Bool {
  (name, some(pages)) = text.cut(',') else return false
  pages.get(0) is some('0'..='9')
    and name.bytes.last() is not some('0'..='9')
    and parse_phrase(name).ranges.is_empty()
}
