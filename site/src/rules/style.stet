// The publisher's house style, which changes how an index is printed and never what it says.
import ./alphabet { Alphabet }
import ./locators { Elision }

pub type ColumnWidth = Int where 20 <= it <= 200, "Give a width from 20 to 200."

pub data Style {
  alphabet: Alphabet = :word_by_word,
  elision: Elision = :chicago,
  column_width: ColumnWidth = 40,
}
