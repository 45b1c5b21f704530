// Draws an index's words, with their italics and bold.
import ../rules/emphasis { Span, spans }

pub view Words(text: Str) { <Spans pieces={spans(text)}/> }

pub view Spans(pieces: [Span]) {
  for at, span in pieces key at {
    match span.face {
      :plain => "{span.text}"
      :italic => <i>{span.text}</i>
      :bold => <b>{span.text}</b>
    }
  }
}
