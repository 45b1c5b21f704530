import ./index { Index }
import ./outline { outline }
import ./paragraph { indented, write_index }
import ./style { Style }

// The index as it's printed in the usual style, with "|" between its lines.
pub fn printed(index: Index) -> Text {
  write_index(indented(outline(index, Style {})), :chicago).trim_end().replace("\n", "|")
}
