// What the reader can't read as pages stays in a name, and would be lost with it. A likely sign of
// that gets a query (`has_pages_in_name`), and even a faint one stops a cut (`is_safe_to_cut`).
import unicode
import ./heading { Heading }
import ./locators { is_usual, parse_number, parse_range, usual_marks, word_endings }
import ./pages { Range }
import ./punctuation { amount_characters }
import ./years { first_year, last_year }

// These may stand before a number that can't be read as a locator, as in "pp. 45" or "plate iv".
const page_words: List<Text> = ["fig", "figure", "map", "p", "page", "pl", "plate", "pp", "table"]

// Whether this name gets an Odd pages query, and can't be folded or merged away while that's open.
pub fn has_pages_in_name(heading: Heading, is_long_book: Bool) -> Bool {
  highest_page = if is_long_book { last_year } else { first_year - 1 }
  may_be_a_page(heading) or has_page_after_comma(heading.name(), highest_page)
}

// Whether a cut may take this subheading's name away, with nobody looking at it.
pub fn is_safe_to_cut(heading: Heading, is_long_book: Bool) -> Bool {
  proved require heading.depth() > 0
  claim if result {
    has_no_page_in_name(heading, is_long_book) and not has_digit_after_comma(heading.name())
  }

  not has_pages_in_name(heading, is_long_book)
    and not has_number_after_comma(heading.name())
    and not has_page_after_space(heading.name())
}

// A line of pages that ran over, such as "30, 41", can't be told from "707, 45" under "Boeing".
pub fn may_be_a_page(heading: Heading) -> Bool {
  heading.depth() > 0 and low_page(heading.name()) is not none
}

// Whether a name has page numbers in it, as it will if something after them couldn't be read, or
// if they were taken for years.
fn has_page_after_comma(name: Str, highest_page: Int) -> Bool {
  var rest = name
  while rest.cut_last(',') is (before, some(piece)) {
    is_thousands =
      before.bytes.last() is some('0'..='9') and piece.bytes.skip(0, amount_characters) == 3
    if begins_like_page(piece, highest_page) and not is_thousands { return true }
    rest = before
  }

  false
}

// This is too cautious for a query, since it's true of "storm, 1703" and "Gates, William, III".
fn has_number_after_comma(name: Str) -> Bool {
  claim if has_digit_after_comma(name) { result }

  comma = name.bytes.find(',') else return false
  name.bytes[comma..].any(byte => byte.is_digit())
    or name[comma..].lower_ascii().split(',').any(piece => begins_like_page(piece, last_year))
}

// "bells 12" may have lost its comma. This gets no query, since it's just as true of "Apollo 11".
fn has_page_after_space(name: Str) -> Bool {
  claim if name.cut_last(' ').1 is some(last_word) and reads_as_page(last_word) { result }

  (start, some(last_word)) = name.cut_last(' ') else return false
  if low_page(last_word) is not none { return true }

  // A mark may have spaces of its own, as in "12 passim".
  var rest = start
  while rest.cut_last(' ') is (before, some(_)) {
    if low_page(name[before.size..]) is some(range) and is_usual(range.marking) { return true }
    rest = before
  }

  false
}

// Reads a page or a range in digits that starts too low to be a year.
fn low_page(text: Str) -> Range? {
  range = try parse_range(text)
  if not range.marking.is_roman and range.first < first_year { range } else { none }
}

// This is looser than `parse_range`, since it's for text which that couldn't read.
fn begins_like_page(text: Str, highest_page: Int) -> Bool {
  words = unicode.split_where(text, c => not (c.is_digit() or unicode.is_letter(c) or c == '-'))
  word = words.first_where(it => {
    not it.is_empty() and not page_words.has(it.lower_ascii().trim_suffix("s"))
  }) else return false

  start = parse_number(word) else return false
  if start.is_roman {
    return parse_range(word) is not none
      or (start.number > 1 and start.rest.starts_with("f") and usual_marks.has(start.rest))
  }

  start.number <= highest_page and not word_endings.has(start.rest.cut('-').0.lower_ascii())
}

spec fn reads_as_page(text: Str) -> Bool {
  parse_range(text) is some(range) and not range.marking.is_roman and range.first <= 999
}

// This states the rules about a whole name and its last word again, so that a slip in the code that
// applies them can't hide itself.
pub spec fn has_no_page_in_name(heading: Heading, is_long_book: Bool) -> Bool {
  opaque

  not reads_as_page(heading.name())
    and not (heading.name().cut_last(' ').1 is some(last_word) and reads_as_page(last_word))
    and not has_pages_in_name(heading, is_long_book)
}

// This owes nothing to the reader, since it's what the reader can't read that stays in a name.
pub spec fn has_digit_after_comma(name: Str) -> Bool {
  opaque

  any later in 0..name.size {
    name[later].is_digit() and any earlier in 0..later { name[earlier] == ',' }
  }
}
