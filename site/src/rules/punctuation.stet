// The commas and full stops that end a name or a page. American books put them inside a title's
// closing marks: “To Autumn,” 50.
import unicode
import ./quotes { closing_quotes }

// Italics close a title as quotation marks do.
const closing_marks: List<Char> = closing_quotes + ['*']

// These may be left at the end of a name, once its pages or its reference are cut off.
pub const separators = ascii_set(" ,;:(")

pub const amount_characters = ascii_set("0123456789,")

// After one of these, as in the heading “,”, a comma is part of the name.
const before_a_sign: List<Text> = [" ", ",", "(", "“", "‘"]

pub fn ends_in_inner_comma(text: Str) -> Bool {
  (start, marks) = cut_closing_marks(text)
  if marks.is_empty() { return false }
  words = cut_closing_marks(start.strip_suffix(",") else return false).0
  not words.is_empty() and not before_a_sign.any(it => words.ends_with(it))
}

pub fn ends_in_comma(text: Str) -> Bool { text.ends_with(",") or ends_in_inner_comma(text) }

pub fn ends_in_stop(text: Str) -> Bool { cut_closing_marks(text).0.ends_with(".") }

// An initial or an abbreviation keeps its own full stop, and a title such as “To Autumn.” has one.
pub fn without_full_stop(text: Str) -> Str {
  bare = text.strip_suffix(".") else return text
  if ends_in_stop(bare) and not bare.ends_with(".") { return bare }
  ending = bare.cut_last(' ').1 else bare
  last_word = ending.cut_last(',').1 else ending
  is_initial = bare.has(',') and last_word.size == 1 and last_word[0] is 'A'..='Z'
  is_short_form = last_word.has('.') or ["Jr", "Sr", "St", "Co", "Inc", "Ltd", "etc"].has(last_word)
  is_mark = last_word.trim_start_chars(amount_characters) == "ff"
  if is_initial or is_short_form or is_mark { text } else { bare }
}

// Splits off the quotation marks and the asterisks that the text ends in.
pub fn cut_closing_marks(text: Str) -> (Str, Str) {
  unicode.split_suffix_where(text, c => closing_marks.has(c))
}

// Splits off those that it begins with.
pub fn skip_closing_marks(text: Str) -> (Str, Str) {
  unicode.split_prefix_where(text, c => closing_marks.has(c))
}
