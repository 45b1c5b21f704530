// Plain text has no italics or bold, so they're typed as "*Titanic*" and "**45**".
import unicode

pub table Face | fence: Str {
  plain        | ""
  italic       | "*"
  bold         | "**"
}

pub data Span { text: Text, face: Face = :plain }

// An asterisk with no partner is left as it is.
pub fn spans(text: Str) -> List<Span> {
  var found = List<Span>(), done = 0, from = 0
  while text.bytes[from..].find('*') is some(offset) {
    start = from + offset
    face = if text[start..].starts_with("**") { Face.bold } else { Face.italic }
    from = start + face.fence.size
    (inside, some(after)) = text[from..].cut_text(face.fence) else continue

    // The asterisk of "45*" can't open anything, and that of "*45" can't close it.
    ends_a_word = ends_in_word(text[..start]) and not begins_in_word(inside)
    begins_a_word = begins_in_word(after) and not ends_in_word(inside)
    if inside.is_empty() or ends_a_word or begins_a_word { continue }
    found.push(Span { text: text[done..start] })
    found.push(Span { text: inside, face })
    done = text.size - after.size
    from = done
  }

  found.push(Span { text: text[done..] })
  found.filter(span => not span.text.is_empty())
}

fn begins_in_word(text: Str) -> Bool {
  var rest = text
  rest.next_char() is some(c) and is_in_word(c)
}

fn ends_in_word(text: Str) -> Bool {
  var rest = text
  rest.next_back() is some(c) and is_in_word(c)
}

pub fn is_in_word(c: Char) -> Bool { c.is_digit() or unicode.is_letter(c) }

// Italics never run from one piece into the next.
pub fn spans_of_each(pieces: [Text]) -> List<Span> { pieces.flat_map(piece => spans(piece)) }

// The text as it's seen.
pub fn without_emphasis(text: Str) -> Text { spans(text).map(span => span.text).join("") }

// Hides the punctuation of a title in italics, and leaves everything at the same position.
pub fn mask_italics(text: Str) -> Text {
  spans(text)
    .map(span => if span.face == :italic {
      "_".repeat(span.text.size + 2)
    } else {
      "{span.face.fence}{span.text}{span.face.fence}"
    })
    .join("")
}

expect spans("*Ark*, **4**, C*") == [
  Span { text: "Ark", face: :italic },
  Span { text: ", " },
  Span { text: "4", face: :bold },
  Span { text: ", C*" },
]
