// Plain text has no italics or bold, so they're typed as "*Titanic*" and "**45**".

pub table Face | fence: Str {
  plain        | ""
  italic       | "*"
  bold         | "**"
}

pub data Span { text: Text, face: Face = :plain }

// An asterisk with no partner is left as it is.
pub fn spans(text: Str) -> List<Span> {
  var found = List<Span>(), rest = text
  while rest.bytes.find('*') is some(start) {
    face = if rest[start..].starts_with("**") { Face.bold } else { Face.italic }
    (inside, some(after)) = rest[start + face.fence.size..].cut_text(face.fence) else break
    found.push(Span { text: rest[..start] })
    found.push(Span { text: inside, face })
    rest = after
  }

  found.push(Span { text: rest })
  found.filter(span => not span.text.is_empty())
}

expect spans("*Ark*, **4**, C*") == [
  Span { text: "Ark", face: :italic },
  Span { text: ", " },
  Span { text: "4", face: :bold },
  Span { text: ", C*" },
]
