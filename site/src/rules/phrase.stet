// Takes one entry's text apart, as in "Smeaton, John, 40–44, *42*. See also Eddystone".
import ./emphasis { mask_italics, spans }
import ./locators { is_usual, parse_range, share_marks, split_pages, spread_emphasis }
import ./name { Name, tidy_name }
import ./pages { Range }
import ./punctuation { amount_characters, ends_in_inner_comma, ends_in_stop, skip_closing_marks }
import ./quotes { Quote, opening_quotes }
import ./years { may_be_a_year }

// Some lines can be read in two ways, and only the rest of the index says which is meant.
pub data Habits {
  // "apples 12, 14" has two pages, where "Apollo 11, 14" has one.
  omits_first_comma: Bool = false,

  // "storms, 1703" has a page (see years.stet).
  reads_years_as_pages: Bool = false,

  // "Apollo 11,145" has a page, where "army of 12,500" has none.
  omits_first_space: Bool = false,
}

// What can stand between a name and its first page, in place of a comma.
fn Habits.gap(self) -> Str {
  if @omits_first_comma { " " } else { "  " }
}

// "See under" points to a subheading that has the name of the entry, which is `source`.
pub data Target { words: Text, source: Text, is_under: Bool }

pub fn Target.title(self) -> Text {
  if @is_under { "{@words}: {@source}" } else { @words }
}

// "*Ark Royal; Titanic*" may be two targets that share their italics.
pub fn Target.parts(self) -> List<Target> {
  [span] = spans(@words) else return [self]
  if span.face != :italic { return [self] }
  parse_targets(span.text, @source)
    .map(part => Target { ..part, words: "*{part.words}*", is_under: @is_under or part.is_under })
}

// The targets are as they were typed, since the headings that they name may come later.
pub data Phrase { name: Name, ranges: List<Range> = [], targets: List<Target> = [] }

const see_words: List<Text> = ["see also under ", "see also ", "see under ", "see "]
const separators = ascii_set(" ,;:(")
const currency_signs: List<Text> = ["£", "$", "€", "¥"]

// A closing single quotation mark can only be told from an apostrophe by a comma inside it.
const asides: List<(Text, Text)> = [("(", ")")] + Quote.all.map(quote => {
  (Text(quote.open), if quote.is_double { Text(quote.close) } else { ",{quote.close}" })
})

pub fn parse_phrase(text: Str, habits: Habits = Habits {}) -> Phrase {
  (rest, aside) = cut_inner_reference(text) else (Text(text), "")
  (body, reference) = cut_reference(rest)
  (typed, ranges) = cut_pages(spread_emphasis(body), habits)
  name = Name.parse(typed)
  targets = parse_targets(aside, name.text) + parse_targets(reference, name.text)
  Phrase { name, ranges, targets }
}

// Takes "oil (see also fuel), 3" apart into "oil, 3" and "see also fuel".
fn cut_inner_reference(text: Str) -> (Text, Str)? {
  if not text.has('(') { return none }
  start = try find_see(text)
  before = try text[..start].trim_end().strip_suffix("(")
  end = start + try closing_bracket(text[start..])
  after = text[end + 1..]
  if after.trim_suffix(".").is_blank() { return none }
  ("{before.trim_end()}{after}", text[start..end])
}

// Finds the end of a bracket that's already open.
fn closing_bracket(text: Str) -> Int? {
  var depth = 1
  for at, byte in text.bytes {
    if byte == '(' { depth += 1 } else if byte == ')' { depth -= 1 }
    if depth == 0 { return at }
  }

  none
}

// Splits the text where its cross-reference begins. The second part is empty if it has none.
pub fn cut_reference(text: Str) -> (Str, Str) {
  at = find_see(text) else return (text, "")
  before = text[..at].trim_end()
  reference = text[at..].trim_end()
  (
    without_full_stop(before.trim_end_chars(separators)),
    if before.ends_with("(") { reference.trim_suffix(".").trim_suffix(")") } else { reference },
  )
}

// The word may also be part of a name, as in "Holy See and Italy, 12" or "York, see of".
fn find_see(text: Str) -> Int? {
  lowered = text.lower_ascii()
  var from = 0, unpunctuated: Int? = none
  while lowered.bytes[from..].find_bytes("see ") is some(offset) {
    at = from + offset
    from = at + 1
    before = text[..at].trim_end()
    is_punctuated =
      before.ends_with(".") or before.ends_with("(") or (before.size < at and ends_in_stop(before))
    if is_punctuated and not text[at..].starts_with("see of ") { return at }
    if lowered[at..].starts_with("see of ") or text[..at + 3].ends_with("Holy See") { continue }
    if at == 0 or before.size < at { unpunctuated = at }
  }

  if unpunctuated is some(at)
      and not lowered[at..].starts_with("see also ")
      and ends_in_page(text[at..]) {
    return none
  }

  unpunctuated
}

fn ends_in_page(text: Str) -> Bool { not cut_pages(text, Habits {}).1.is_empty() }

fn parse_targets(reference: Str, name: Str) -> List<Target> {
  var targets = List<Target>(), is_under = false, start = 0
  for piece in mask_asides(without_full_stop(reference)).split(';') {
    var target = reference[start..start + piece.size].trim()
    start += piece.size + 1
    if see_words.first_where(words => target.lower_ascii().starts_with(words)) is some(words) {
      is_under = words.ends_with("under ")
      target = target[words.size..].trim()
    }

    if not target.is_empty() {
      targets.push(Target { words: Name.parse(target).text, source: name, is_under })
    }
  }

  targets
}

// An initial or an abbreviation keeps its own full stop, and a title such as “To Autumn.” has one.
pub fn without_full_stop(text: Str) -> Str {
  bare = text.strip_suffix(".") else return text
  if ends_in_stop(bare) and not bare.ends_with(".") { return bare }
  ending = bare.cut_last(' ').1 else bare
  last_word = ending.cut_last(',').1 else ending
  is_initial = bare.has(',') and last_word.size == 1 and last_word[0] is 'A'..='Z'
  is_short_form = last_word.has('.') or ["Jr", "Sr", "St", "Co", "Inc", "Ltd", "etc"].has(last_word)
  is_mark = last_word.trim_start_chars(amount_characters) == "ff"
  if is_initial or is_short_form or is_mark { text } else { bare }
}

// The pages are taken from the end, since a name may have commas of its own.
fn cut_pages(text: Str, habits: Habits) -> (Text, List<Range>) {
  var name = text.trim_end_chars(separators), ranges = List<Range>()
  var pieces = split_pages(name)
  while pieces.size > 1 and pieces.pop() is some(piece) {
    comma = name.size - piece.size - 1
    marks = marks_after_comma(name, comma)
    before = name[..if marks.is_empty() { comma } else { comma + 1 + marks.size }]
    locator = piece[marks.size..].trim_end_chars(separators)
    if not locator.is_empty() {
      range = parse_locator(locator) else break
      if is_year(range, ranges, habits) or is_amount(before, locator, habits) { break }
      if has_end_of_name(before, locator, habits) { break }
      ranges.insert(0, range)
    }

    // No page is inside a title, even one such as “Apollo 11,”.
    if not marks.is_empty() { return (tidy_name(before), share_marks(ranges)) }
    name = before
  }

  name = name.trim_end_chars(separators)
  if cut_first_page(name, habits) is some((before, range)) and not is_year(range, ranges, habits) {
    ranges.insert(0, range)
    name = before.trim_end_chars(separators)
  }

  (tidy_name(name), share_marks(ranges))
}

// The marks that close a title just after this comma. Those of "fog,*45*" open a page instead.
fn marks_after_comma(text: Str, comma: Int) -> Str {
  var (marks, rest) = skip_closing_marks(text[comma + 1..])
  if not rest.is_empty() and not rest.starts_with(" ") {
    if not opening_quotes.any(it => text[..comma].contains(it)) { return "" }
    marks = marks.trim_end_chars(ascii_set("*"))
  }

  if ends_in_inner_comma(text[..comma + 1 + marks.size]) { marks } else { "" }
}

// Takes off a page that has no comma before it. It may have spaces of its own, as "98 n. 3" does,
// but the "table" of "water table 12" belongs to the name. That of "tides table 12-3" doesn't.
fn cut_first_page(text: Str, habits: Habits) -> (Str, Range)? {
  (before, some(last_word)) = text.cut_last_text(habits.gap()) else return none
  plain = parse_locator(last_word)
  if plain is some(range) and range.marking.is_roman { return (before, range) }

  var name = before
  while name.cut_last_text(habits.gap()) is (start, some(word)) {
    longer = parse_locator(text[start.size..])
    if longer is some(range) and range.marking.is_by_chapter() { return (start, range) }
    if word.size > 2 and word.bytes.all(c => c is 'a'..='z' | 'A'..='Z') { break }
    if longer is some(range) and is_usual(range.marking) {
      // Only a note or a bracket can claim a number that's a page by itself.
      mark = range.marking.after
      if plain is none or not mark.has(' ') or mark.trim().starts_with("n") or mark.ends_with(")") {
        return (start, range)
      }
    }

    name = start
  }

  (before, try plain)
}

// In "Army, 8th  10", what follows the comma isn't page 8 with an odd mark.
fn has_end_of_name(before: Str, piece: Str, habits: Habits) -> Bool {
  (word, page) = cut_first_page(piece.trim(), habits) else return false
  if is_amount(before, word, habits) { return true }
  if parse_locator(piece) is some(whole)
      and (is_usual(whole.marking) or whole.marking.is_by_chapter()) {
    return false
  }

  number = parse_range(word) else return true
  is_year(number, [page], habits)
}

fn parse_locator(piece: Str) -> Range? {
  parse_range(if piece.ends_with("ff.") { piece } else { piece.trim_suffix(".") })
}

// In "Great Storm, 1703, 45", the first number is out of order for a page. A plate's number says
// nothing about the order.
fn is_year(range: Range, following: [Range], habits: Habits) -> Bool {
  if not may_be_a_year(range.first) { return false }
  if following.first_where(it => not it.marking.is_insert()) is some(next) {
    next.first < range.first
  } else {
    not habits.reads_years_as_pages
  }
}

// Whether the comma between these two is the one in "£20,500" or "army of 12,500".
fn is_amount(before: Str, after: Str, habits: Habits) -> Bool {
  if after.size != 3 or after.parse_digits(10) is none { return false }
  words = before.trim_end_chars(amount_characters)
  if currency_signs.any(sign => words.ends_with(sign)) { return true }

  // The number has to follow a word of the name, and not begin the pages or end a mark.
  clause = words.cut_last(',').1 else words
  not habits.omits_first_space
    and clause.ends_with(" ")
    and not clause.contains(habits.gap())
    and parse_range("{clause}1") is none
}

// Hides what's in brackets, quotes or italics, and leaves everything at the same position.
pub fn mask_asides(text: Str) -> Text {
  var masked = mask_italics(text)
  for (open, close) in asides {
    while masked.cut_text(open) is (before, some(rest))
        and rest.cut_text(close) is (inside, some(after)) {
      // Of two brackets, the inner one is the first to close.
      start = "{before}{open}{inside}".cut_last_text(open).0.size
      masked = "{masked[..start]}{"_".repeat(text.size - start - after.size)}{after}"
    }
  }

  if masked == text { masked } else { with_final_punctuation(text, masked) }
}

// Shows a title's last comma or full stop again, where that comes before its pages or its
// reference.
fn with_final_punctuation(text: Str, take masked: Text) -> Text {
  for at, byte in text.bytes {
    if byte is not ',' | '.' or masked[at] == byte { continue }
    (marks, rest) = skip_closing_marks(text[at + 1..])
    if marks.is_empty() { continue }
    is_final = if byte == ',' {
      parse_range(rest.cut_in(ascii_set(",;:")).0) is not none
    } else {
      rest.trim_start().first_bytes(4).lower_ascii() == "see "
    }

    end = text.size - rest.size
    if is_final { masked = "{masked[..at]}{text[at..end]}{masked[end..]}" }
  }

  masked
}
