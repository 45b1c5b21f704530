// American books put a comma or a full stop inside a title's closing marks: “To Autumn,” 50.
import unicode
import ./quotes { closing_quotes }

// Italics close a title as quotation marks do.
const closing_marks: List<Char> = closing_quotes + ['*']

pub const amount_characters = ascii_set("0123456789,")

// After one of these, as in the heading “,”, a comma is part of the name.
const before_a_sign: List<Text> = [" ", ",", "(", "“", "‘"]

pub fn ends_in_inner_comma(text: Str) -> Bool {
  (start, marks) = cut_closing_marks(text)
  if marks.is_empty() { return false }
  words = cut_closing_marks(start.strip_suffix(",") else return false).0
  not words.is_empty() and not before_a_sign.any(it => words.ends_with(it))
}

pub fn ends_in_comma(text: Str) -> Bool { text.ends_with(",") or ends_in_inner_comma(text) }

pub fn ends_in_stop(text: Str) -> Bool { cut_closing_marks(text).0.ends_with(".") }

// Splits off the quotation marks and the asterisks that the text ends in.
pub fn cut_closing_marks(text: Str) -> (Str, Str) {
  unicode.split_suffix_where(text, c => closing_marks.has(c))
}

// Splits off those that it begins with.
pub fn skip_closing_marks(text: Str) -> (Str, Str) {
  unicode.split_prefix_where(text, c => closing_marks.has(c))
}
