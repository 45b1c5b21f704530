// Cuts an entry's pages off the end of its name.
import ./locators { is_usual, parse_range, share_marks, split_pages }
import ./name { tidy_name }
import ./pages { Range }
import ./punctuation { amount_characters, ends_in_inner_comma, separators, skip_closing_marks }
import ./quotes { opening_quotes }
import ./years { may_be_a_year }

const currency_signs: List<Text> = ["£", "$", "€", "¥"]

// Some lines can be read in two ways, and only the rest of the index says which is meant.
pub data Habits {
  // "apples 12, 14" has two pages, where "Apollo 11, 14" has one.
  omits_first_comma: Bool = false,

  // "storms, 1703" has a page (see years.stet).
  reads_years_as_pages: Bool = false,

  // "Apollo 11,145" has a page, where "army of 12,500" has none.
  omits_first_space: Bool = false,
}

// What can stand between a name and its first page, in place of a comma.
fn Habits.gap(self) -> Str {
  if @omits_first_comma { " " } else { "  " }
}

// The pages are taken from the end, since a name may have commas of its own. None is taken from
// inside a title, even one such as “Apollo 11,”.
pub fn cut_pages(text: Str, habits: Habits) -> (Text, List<Range>) {
  var name = text.trim_end_chars(separators), ranges = List<Range>(), has_reached_title = false
  pieces = split_pages(name)
  for piece in reverse pieces[1..] {
    if has_reached_title { break }
    Sides { before, after, ends_title } = cut_at_comma(name, piece)
    locator = after.trim_end_chars(separators)
    if not locator.is_empty() {
      range = parse_locator(locator) else break
      if is_year(range, ranges, habits) or is_amount(before, locator, habits) { break }
      if has_end_of_name(before, locator, habits) { break }
      ranges.insert(0, range)
    }

    name = before
    has_reached_title = ends_title
  }

  name = name.trim_end_chars(separators)
  if not has_reached_title
      and cut_first_page(name, habits) is some((before, range))
      and not is_year(range, ranges, habits) {
    ranges.insert(0, range)
    name = before.trim_end_chars(separators)
  }

  (tidy_name(name), share_marks(ranges))
}

// The text on each side of a comma. One that ends a title stays in `before`, with the closing
// marks.
data Sides { before: Str, after: Str, ends_title: Bool = false }

// Cuts at the comma before `piece`, which the text ends in.
fn cut_at_comma(text: Str, piece: Str) -> Sides {
  start = text.trim_suffix(piece).trim_suffix(",")
  if after_closing_marks(start, piece) is some(after) {
    title = text.trim_suffix(after)
    if ends_in_inner_comma(title) { return Sides { before: title, after, ends_title: true } }
  }

  Sides { before: start, after: piece }
}

// Takes off the piece's first marks, if they may close a title in `start`. The asterisk of
// "fog,*45*" opens a page instead.
fn after_closing_marks(start: Str, piece: Str) -> Str? {
  (marks, rest) = skip_closing_marks(piece)
  if marks.is_empty() { return none }
  if rest.is_empty() or rest.starts_with(" ") { return rest }
  if not opening_quotes.any(it => start.contains(it)) { return none }
  piece.trim_prefix(marks.trim_end_chars(ascii_set("*")))
}

// Takes off a page that has no comma before it. It may have spaces of its own, as "98 n. 3" does,
// but the "table" of "water table 12" belongs to the name. That of "tides table 12-3" doesn't.
fn cut_first_page(text: Str, habits: Habits) -> (Str, Range)? {
  (before, some(last_word)) = text.cut_last_text(habits.gap()) else return none
  plain = parse_locator(last_word)
  if plain is some(range) and range.marking.is_roman { return (before, range) }

  var name = before
  while name.cut_last_text(habits.gap()) is (start, some(word)) {
    longer = parse_locator(text[start.size..])
    if longer is some(range) and range.marking.is_by_chapter() { return (start, range) }
    if word.size > 2 and word.bytes.all(c => c is 'a'..='z' | 'A'..='Z') { break }
    if longer is some(range) and is_usual(range.marking) {
      // Only a note or a bracket can claim a number that's a page by itself.
      mark = range.marking.after
      if plain is none or not mark.has(' ') or mark.trim().starts_with("n") or mark.ends_with(")") {
        return (start, range)
      }
    }

    name = start
  }

  (before, try plain)
}

// In "Army, 8th  10", what follows the comma isn't page 8 with an odd mark.
fn has_end_of_name(before: Str, piece: Str, habits: Habits) -> Bool {
  (word, page) = cut_first_page(piece.trim(), habits) else return false
  if is_amount(before, word, habits) { return true }
  if parse_locator(piece) is some(whole)
      and (is_usual(whole.marking) or whole.marking.is_by_chapter()) {
    return false
  }

  number = parse_range(word) else return true
  is_year(number, [page], habits)
}

fn parse_locator(piece: Str) -> Range? {
  parse_range(if piece.ends_with("ff.") { piece } else { piece.trim_suffix(".") })
}

// In "Great Storm, 1703, 45", the first number is out of order for a page. A plate's number says
// nothing about the order.
fn is_year(range: Range, following: [Range], habits: Habits) -> Bool {
  if not may_be_a_year(range.first) { return false }
  if following.first_where(it => not it.marking.is_insert()) is some(next) {
    next.first < range.first
  } else {
    not habits.reads_years_as_pages
  }
}

// Whether the comma between these two is the one in "£20,500" or "army of 12,500".
fn is_amount(before: Str, after: Str, habits: Habits) -> Bool {
  if after.size != 3 or after.parse_digits(10) is none { return false }
  words = before.trim_end_chars(amount_characters)
  if currency_signs.any(sign => words.ends_with(sign)) { return true }

  // The number has to follow a word of the name, and not begin the pages or end a mark.
  clause = words.cut_last(',').1 else words
  not habits.omits_first_space
    and clause.ends_with(" ")
    and not clause.contains(habits.gap())
    and parse_range("{clause}1") is none
}
