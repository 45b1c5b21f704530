// Hides the brackets and titles in an entry, so that their punctuation isn't taken for the entry's.
import ./emphasis { mask_italics }
import ./locators { parse_range }
import ./punctuation { skip_closing_marks }
import ./quotes { Quote }

// A closing single quotation mark can only be told from an apostrophe by a comma inside it.
const asides: List<(Text, Text)> = [("(", ")")] + Quote.all.map(quote => {
  (Text(quote.open), if quote.is_double { Text(quote.close) } else { ",{quote.close}" })
})

// Hides what's in brackets, quotes or italics, and leaves everything at the same position.
pub fn mask_asides(text: Str) -> Text {
  var masked = mask_italics(text)
  for (open, close) in asides {
    while masked.cut_text(open) is (before, some(rest))
        and rest.cut_text(close) is (inside, some(after)) {
      // Of two brackets, the inner one is the first to close.
      start = "{before}{open}{inside}".cut_last_text(open).0.size
      masked = "{masked[..start]}{"_".repeat(text.size - start - after.size)}{after}"
    }
  }

  if masked == text { masked } else { with_final_punctuation(text, masked) }
}

// Shows a title's last comma or full stop again, where that comes before its pages or its
// reference.
fn with_final_punctuation(text: Str, take masked: Text) -> Text {
  for at, byte in text.bytes {
    if byte is not ',' | '.' or masked[at] == byte { continue }
    (marks, rest) = skip_closing_marks(text[at + 1..])
    if marks.is_empty() { continue }
    is_final = if byte == ',' {
      parse_range(rest.cut_in(ascii_set(",;:")).0) is not none
    } else {
      rest.trim_start().first_bytes(4).lower_ascii() == "see "
    }

    end = text.size - rest.size
    if is_final { masked = "{masked[..at]}{text[at..end]}{masked[end..]}" }
  }

  masked
}
