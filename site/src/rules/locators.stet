// Reads and writes locators, which are an index's page numbers: "xii", "45f", "*88*" or "123–25".
import json { Json }
import ./emphasis { spans }
import ./pages { Marking, PageNumber, Pages, Range }
import ./roman

// How much of the second number of a range is printed.
pub table Elision | label: Str {
  full            | "In full (123–125)"
  chicago         | "Chicago (123–25)"
  shortest        | "Shortest (123–5)"
}

Elision is Json

const fences: List<(Text, Text)> = [("**", "**"), ("*", "*"), ("_", "_"), ("[", "]")]
const inserts: List<Text> = ["plate ", "plates ", "pl. ", "figure ", "fig. ", "map ", "table "]

pub const usual_marks: List<Text> = [
  "b", "c", "f", "ff", "fig", "figs", "figure", "i", "ill", "illus", "m", "map", "n", "nn", "p",
  "passim", "ph", "photo", "pl", "plate", "t", "tab", "table",
]

// These make a word of a number, as in "8th", "1850s" and "3D".
pub const word_endings: List<Text> = ["st", "nd", "rd", "th", "s", "d", "bc", "ad", "ce"]

pub const dashes: List<Text> = ["--", "-", "–", "—", "−", "‑", "‒"]
const digits = ascii_set("0123456789")
const roman_letters = ascii_set("ivxlc")
const letters = ascii_set_where(c => c is 'a'..='z' | 'A'..='Z')
const note_list = ascii_set("0123456789,- ")
const decoration = ascii_set("*_[]() .")

// With more than this, "212nn3, 215" is taken to have a slip for "n", and then a page.
const most_notes_skipped = 10

pub data NotAPage { text: Text }

// Reads a list such as "12, 14–16, 20f", or fails with the first piece that isn't a locator.
pub fn parse_pages(text: Str) -> Pages {
  var ranges = List<Range>()
  for piece in split_pages(spread_emphasis(text).replace(";", ",")) {
    if piece.is_blank() { continue }
    ranges.push(parse_range(piece) else fail NotAPage { text: piece.trim() })
  }

  Pages.of(share_marks(ranges))
}

// Splits at each comma that isn't inside a mark.
pub fn split_pages(text: Str) -> List<Text> {
  var pieces = List<Text>()
  for piece in text.split(',') {
    if edit pieces.last() is some(last) and (in_brackets(last, piece) or in_notes(last, piece)) {
      last.add(",{piece}")
    } else {
      pieces.push(piece)
    }
  }

  pieces
}

// Whether the comma between these two is the one in "50 (figs. 2, 3)".
fn in_brackets(before: Str, after: Str) -> Bool {
  (start, some(mark)) = before.cut_last('(') else return false
  final_number(start) is not none
    and not mark.has(')')
    and is_usual(Marking { after: "{mark},{after}" })
}

// Whether it's the one in "334nn14,16" or "334 nn. 14, 16". One note is too few for an "nn", so a
// list begins there. It goes on while the numbers are too low to be the next page.
fn in_notes(before: Str, after: Str) -> Bool {
  (start, some(mark)) = before.cut_last_text("nn") else return false
  notes = mark.trim_prefix(".").replace("–", "-")
  if not notes.bytes.all(c => note_list.has(c)) { return false }
  (some(page), some(last_note), some(next)) =
    (final_number(start), final_number(notes), parse_range(after)) else return false
  if next.marking != (Marking {}) and next.marking != (Marking { after: "." }) { return false }
  if next.first <= last_note { return false }
  if notes.has(',') { return next.first < page }
  not notes.has('-') and (next.first < page or next.first - last_note <= most_notes_skipped)
}

fn final_number(text: Str) -> Int? {
  bare = text.trim_end()
  bare[bare.trim_end_chars(digits).size..].to_int()
}

// Gives each page of "[45, 47, 49]" or "plates 3, 4" the whole mark. They're in the order typed.
pub fn share_marks(take ranges: List<Range>) -> List<Range> {
  for first in 0..ranges.size {
    opening = copy ranges[first].marking
    if opening.before.is_empty() { continue }
    var end = first + 1
    while ranges.get(end)?.marking is some(it) and it.before.is_empty() and it.after.is_empty() {
      end += 1
    }

    if opening.before.lower_ascii() == "plates "
        and ranges[first].first == ranges[first].last
        and end > first + 1 {
      for edit range in ranges[first..end] {
        // The "45-12" that follows "plates" is a slip, and not one plate.
        single = Marking { ..range.marking, before: opening.before.replace("s ", " ") }
        if not single.is_by_chapter() { range.marking = single }
      }
    } else if opening.after.is_empty()
        and ranges.get(end).map(it => copy it.marking) is some(closing)
        and closing.before.is_empty()
        and fences.has((opening.before, closing.after)) {
      for edit range in ranges[first..=end] {
        range.marking = Marking { ..range.marking, before: opening.before, after: closing.after }
      }
    }
  }

  ranges
}

// Rewrites "*45, 47*" as "*45*, *47*", so that each page keeps its mark when they're separated. The
// comma of "*45,*" goes outside too.
pub fn spread_emphasis(text: Str) -> Text {
  spans(text)
    .map(span => {
      fence = span.face.fence
      listed = span.text.trim_suffix(",")
      pieces = listed.split(',').list()
      if span.face != :plain and pieces.all(piece => parse_range(piece) is not none) {
        pieces.map(piece => "{fence}{piece.trim()}{fence}").join(", ") + span.text[listed.size..]
      } else {
        "{fence}{span.text}{fence}"
      }
    })
    .join("")
}

// A slip such as "4o" or "45–12" is read as a page with an odd mark, so that it isn't lost.
pub fn parse_range(piece: Str) -> Range? {
  claim if result is some(range) and range.marking.is_by_chapter() { range.first == range.last }

  text = piece.trim()
  lowered = text.lower_ascii()
  fence_size = fences.first_where(it => text.starts_with(it.0))?.0.size else 0
  word_size = inserts.first_where(it => lowered[fence_size..].starts_with(it))?.size else 0
  opening_size = fence_size + word_size
  start = try parse_number(text[opening_size..])
  marking = Marking { is_roman: start.is_roman, before: text[..opening_size], after: start.rest }
  var range = Range { first: start.number, last: start.number, marking }
  if not marking.is_by_chapter() and parse_end(start) is some((last, after)) {
    longer = Range { ..range, last, marking: Marking { ..marking, after } }
    if not longer.marking.is_by_chapter() { range = longer }
  }

  if could_be_mark(range.marking) { range } else { none }
}

pub data Numbered { number: PageNumber, is_roman: Bool, rest: Str }

pub fn parse_number(text: Str) -> Numbered? {
  digit_count = text.bytes.skip(0, digits)
  if digit_count > 0 {
    if text.starts_with("0") { return none }
    number = try PageNumber.of(try text[..digit_count].to_int())
    return Numbered { number, is_roman: false, rest: text[digit_count..] }
  }

  letter_count = text.bytes.skip(0, roman_letters)
  number = try PageNumber.of(try roman.parse(text[..letter_count]))
  Numbered { number, is_roman: true, rest: text[letter_count..] }
}

// Reads the second half of a range, and returns its last page and its mark. The mark may be on both
// ends, as in "45f–47f".
fn parse_end(start: Numbered) -> (PageNumber, Str)? {
  dash = try dashes.first_where(it => start.rest.contains(it))
  (first_mark, some(tail)) = start.rest.cut_text(dash) else return none
  end = try if start.is_roman {
    parse_number(tail.trim())
  } else {
    parse_elided(start.number, tail.trim())
  }

  if end.is_roman != start.is_roman or end.number < start.number { return none }
  if not first_mark.is_blank() and first_mark != end.rest { return none }
  (end.number, end.rest)
}

// The digits that "123–5" leaves out come from its first page.
fn parse_elided(first: PageNumber, text: Str) -> Numbered? {
  digit_count = text.bytes.skip(0, digits)
  if digit_count == 0 { return none }
  first_digits = "{first}"
  shared = first_digits[..max(first_digits.size - digit_count, 0)]
  number = try PageNumber.of(try "{shared}{text[..digit_count]}".to_int())
  Numbered { number, is_roman: false, rest: text[digit_count..] }
}

// Tells a locator from words that begin like one, such as "10 Downing Street", "8th" or "lit".
fn could_be_mark(marking: Marking) -> Bool {
  if marking.is_roman {
    is_note = marking.after.starts_with("n") and marking.after.bytes.skip(1, digits) > 1
    return is_note or (is_usual(marking) and marking.after.bytes.skip(0, letters) == 0)
  }

  mark = marking.after.trim_chars(decoration).lower_ascii()
  is_usual(marking) or (mark.bytes.count(c => letters.has(c)) < 3 and not word_endings.has(mark))
}

// Whether this is a mark that indexes use, with any number of its own, as in "n3" or " (fig. 2.1)".
pub fn is_usual(marking: Marking) -> Bool {
  after_numbers = marking.within_chapter()?.trim_start_chars(digits) else marking.after
  mark = after_numbers.trim_chars(decoration).lower_ascii()
  word_size = mark.bytes.skip(0, letters)
  mark.is_empty()
    or (usual_marks.has(mark[..word_size]) and mark[word_size..].bytes.find_in(letters) is none)
}

// A run such as "nn3–4" goes by its first note, and a bare "n" comes before them all.
fn note_number(marking: Marking) -> Int? {
  mark = marking.after.trim_chars(decoration).lower_ascii()
  if not ["n", "nn"].has(mark[..mark.bytes.skip(0, letters)]) { return none }
  start = mark.bytes.find_in(digits) else return 0
  mark[start..mark.bytes.skip(start, digits)].to_int()
}

// Only plain pages and notes count, since some houses list the others first or last.
pub fn is_out_of_order(ranges: [Range]) -> Bool {
  starts = ranges.filter(range => is_plain_or_note(range.marking)).map(range => range.first)
  starts != starts.sorted()
}

fn is_plain_or_note(marking: Marking) -> Bool {
  not marking.is_roman
    and marking.before.is_empty()
    and (marking.after.is_empty() or note_number(marking) is not none)
}

// The "n3" of "212n3" is the third of a page's notes, and "table 12-3" is the third of a chapter's
// tables. This gives the series, and the number within it.
fn place_in_series(marking: Marking) -> (Text, Int)? {
  rest = marking.within_chapter() else return ("", try note_number(marking))
  word = marking.before.trim_chars(decoration).lower_ascii()
  (word, try rest[..rest.bytes.skip(0, digits)].to_int())
}

fn is_earlier(range: Range, other: Range) -> Bool {
  range.first == other.first
    and range.marking.is_roman == other.marking.is_roman
    and range.marking.is_insert() == other.marking.is_insert()
    and place_in_series(range.marking) is some((series, number))
    and place_in_series(other.marking) is some((other_series, other_number))
    and series == other_series
    and number < other_number
}

// Pages are kept, and saved, with their marks in the order of their spelling, where "n12" comes
// before "n2". So the notes on a page trade places here, as do the tables of a chapter, and every
// other locator stays where it is.
pub fn in_printed_order(pages: Pages) -> List<Range> {
  claim is_permutation(result, pages.ranges)
  claim every later in 0..result.size {
    every earlier in 0..later { not is_earlier(result[later], result[earlier]) }
  }

  var ranges = pages.ranges
  for next in 0..ranges.size {
    invariant every later in 0..next {
      every earlier in 0..later { not is_earlier(ranges[later], ranges[earlier]) }
    }

    if place_in_series(ranges[next].marking) is none { continue }
    var at = next
    while ranges[..at].find_last_where(other => is_earlier(ranges[at], other)) is some(place) {
      invariant at <= next and every later in 0..=next {
        later == at or every earlier in 0..later { not is_earlier(ranges[later], ranges[earlier]) }
      }

      ranges.swap(at, place)
      at = place
    }
  }

  ranges
}

pub fn write_pages(pages: Pages, elision: Elision) -> Text { page_pieces(pages, elision).join("") }

pub fn page_pieces(pages: Pages, elision: Elision) -> List<Text> {
  range_pieces(in_printed_order(pages), elision)
}

// The locators, and the commas between them.
pub fn range_pieces(ranges: [Range], elision: Elision) -> List<Text> {
  var pieces = List<Text>()
  for at, range in ranges {
    if at > 0 { pieces.push(", ") }
    pieces.push(write_range(range, elision))
  }

  pieces
}

pub fn write_range(range: Range, elision: Elision) -> Text {
  "{range.marking.before}{write_numbers(range, elision)}{range.marking.after}"
}

fn write_numbers(range: Range, elision: Elision) -> Text {
  (first, last) = (range.first, range.last)
  if range.marking.is_roman {
    return if first == last {
      roman.write(first)
    } else {
      "{roman.write(first)}–{roman.write(last)}"
    }
  }

  if first == last { "{first}" } else { "{first}–{elide(first, last, elision)}" }
}

fn elide(first: PageNumber, last: PageNumber, elision: Elision) -> Text {
  (from, to) = ("{first}", "{last}")
  if from.size != to.size { return to }
  changed = to.size - from.common_prefix(to).size
  kept = match elision {
    :full => to.size
    :chicago if first % 100 == 0 => to.size
    :chicago => if first % 100 < 10 { changed } else { max(changed, 2) }
    // The teens keep both digits, since they're spoken as one word.
    :shortest => if 10 <= last % 100 <= 19 { max(changed, 2) } else { changed }
  }

  to.last_bytes(kept)
}
