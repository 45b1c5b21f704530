// An entry's name, which may be a title that has the comma before its pages inside it: “Ode,” 50.
import ./punctuation { cut_closing_marks, ends_in_inner_comma }

// The comma isn't part of `text`, so a title is one heading however it was typed. `comma_inside`
// has the quotation marks that came after that comma, if there were any.
//
// A name is passed around whole. It's only taken apart in the index and its outline, where the text
// is the heading's, and the comma is the entry's.
pub data Name { text: Text, comma_inside: Text = "" }

pub fn Name.parse(typed: Str) -> Name {
  if not ends_in_inner_comma(typed) { return Name { text: typed } }
  (start, marks) = cut_closing_marks(typed)
  Name {
    text: "{start.trim_suffix(",")}{marks}",
    comma_inside: marks.trim_start_chars(ascii_set("*")),
  }
}

// The name with its comma, if that goes inside it.
pub fn Name.typed(self) -> Text {
  if @comma_inside.is_empty() { return @text }
  start = @text.strip_suffix(@comma_inside) else return @text
  typed = "{start},{@comma_inside}"
  if ends_in_inner_comma(typed) { typed } else { @text }
}

pub fn tidy_name(name: Str) -> Text { name.words().list().map(word => Text(word)).join(" ") }
