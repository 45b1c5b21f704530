// The publisher's house style, which changes how an index is printed and never what it says.
import json { Json }
import ./alphabet { Alphabet }
import ./locators { Elision }

pub type ColumnWidth = Int where 20 <= it <= 200, "Give a width from 20 to 200."
pub type StringLength = Int where 1 <= it <= 99, "Give a number from 1 to 99."

pub table Layout | label: Str {
  indented       | "Indented"
  run_in         | "Run in"
}

Layout is Json

pub table Casing | label: Str {
  as_typed       | "As typed"
  capitalized    | "Capitalized"
}

Casing is Json

pub data Style {
  alphabet: Alphabet = :word_by_word,
  elision: Elision = :chicago,
  column_width: ColumnWidth = 40,
  longest_string: StringLength = 6,  // An entry with more page numbers than this is flagged.
  layout: Layout = :indented,
  main_headings: Casing = :as_typed,
}

Style is Json
