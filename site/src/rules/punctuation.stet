// American books put a comma or a full stop inside a title's closing marks: “To Autumn,” 50.
import unicode

const closing_marks: List<Char> = `”’"'*`.char_list()

// After one of these, as in the heading “,”, a comma is part of the name.
const before_a_sign: List<Text> = [" ", ",", "(", "“", "‘"]

// The comma isn't part of the name, so a title is one heading however it was typed. `comma_inside`
// has the quotation marks that came after that comma, if there were any.
pub data Name { text: Text, comma_inside: Text = "" }

pub fn Name.parse(typed: Str) -> Name {
  if not ends_in_inner_comma(typed) { return Name { text: typed } }
  (start, marks) = cut_closing_marks(typed)
  Name {
    text: "{start.trim_suffix(",")}{marks}",
    comma_inside: marks.trim_start_chars(ascii_set("*")),
  }
}

// The name with its comma, if that goes inside it.
pub fn Name.typed(self) -> Text {
  if @comma_inside.is_empty() { return @text }
  start = @text.strip_suffix(@comma_inside) else return @text
  typed = "{start},{@comma_inside}"
  if ends_in_inner_comma(typed) { typed } else { @text }
}

pub fn ends_in_inner_comma(text: Str) -> Bool {
  (start, marks) = cut_closing_marks(text)
  if marks.is_empty() { return false }
  words = cut_closing_marks(start.strip_suffix(",") else return false).0
  not words.is_empty() and not before_a_sign.any(it => words.ends_with(it))
}

pub fn ends_in_comma(text: Str) -> Bool { text.ends_with(",") or ends_in_inner_comma(text) }

pub fn ends_in_stop(text: Str) -> Bool { cut_closing_marks(text).0.ends_with(".") }

// Splits off the quotation marks and the asterisks that the text ends in.
pub fn cut_closing_marks(text: Str) -> (Str, Str) {
  unicode.split_suffix_where(text, c => closing_marks.has(c))
}

// Splits off those that it begins with.
pub fn skip_closing_marks(text: Str) -> (Str, Str) {
  unicode.split_prefix_where(text, c => closing_marks.has(c))
}
