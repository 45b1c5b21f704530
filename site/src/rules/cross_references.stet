// Finds the cross-reference in an entry's text, and splits it into targets.
import ./asides { mask_asides }
import ./emphasis { spans }
import ./name { Name }
import ./punctuation { ends_in_stop, separators, without_full_stop }
import ./trailing_pages { Habits, cut_pages }

const reference_openings: List<Text> = ["see also under ", "see also ", "see under ", "see "]

// "See under" points to a subheading that has the name of the entry, which is `source`.
pub data Target { words: Text, source: Text, is_under: Bool }

pub fn Target.title(self) -> Text {
  if @is_under { "{@words}: {@source}" } else { @words }
}

// "*Ark Royal; Titanic*" may be two targets that share their italics.
pub fn Target.parts(self) -> List<Target> {
  [span] = spans(@words) else return [self]
  if span.face != :italic { return [self] }
  parse_targets(span.text, @source)
    .map(part => Target { ..part, words: "*{part.words}*", is_under: @is_under or part.is_under })
}

// Takes "oil (see also fuel), 3" apart into "oil, 3" and "see also fuel".
pub fn cut_inner_reference(text: Str) -> (Text, Str)? {
  if not text.has('(') { return none }
  start = try find_see(text)
  before = try text[..start].trim_end().strip_suffix("(")
  end = start + try closing_bracket(text[start..])
  after = text[end + 1..]
  if after.trim_suffix(".").is_blank() { return none }
  ("{before.trim_end()}{after}", text[start..end])
}

// Finds the end of a bracket that's already open.
fn closing_bracket(text: Str) -> Int? {
  var depth = 1
  for at, byte in text.bytes {
    if byte == '(' { depth += 1 } else if byte == ')' { depth -= 1 }
    if depth == 0 { return at }
  }

  none
}

// Splits the text where its cross-reference begins. The second part is empty if it has none.
pub fn cut_reference(text: Str) -> (Str, Str) {
  at = find_see(text) else return (text, "")
  before = text[..at].trim_end()
  reference = text[at..].trim_end()
  (
    without_full_stop(before.trim_end_chars(separators)),
    if before.ends_with("(") { reference.trim_suffix(".").trim_suffix(")") } else { reference },
  )
}

// The word may also be part of a name, as in "Holy See and Italy, 12" or "York, see of".
fn find_see(text: Str) -> Int? {
  lowered = text.lower_ascii()
  var from = 0, unpunctuated: Int? = none
  while lowered.bytes[from..].find_bytes("see ") is some(offset) {
    at = from + offset
    from = at + 1
    before = text[..at].trim_end()
    is_punctuated =
      before.ends_with(".") or before.ends_with("(") or (before.size < at and ends_in_stop(before))
    if is_punctuated and not text[at..].starts_with("see of ") { return at }
    if lowered[at..].starts_with("see of ") or text[..at + 3].ends_with("Holy See") { continue }
    if at == 0 or before.size < at { unpunctuated = at }
  }

  if unpunctuated is some(at)
      and not lowered[at..].starts_with("see also ")
      and cites_pages(text[at..]) {
    return none
  }

  unpunctuated
}

fn cites_pages(text: Str) -> Bool { not cut_pages(text, Habits {}).1.is_empty() }

pub fn parse_targets(reference: Str, name: Str) -> List<Target> {
  var targets = List<Target>(), is_under = false, start = 0
  for piece in mask_asides(without_full_stop(reference)).split(';') {
    var target = reference[start..start + piece.size].trim()
    start += piece.size + 1
    if reference_openings.first_where(words => target.lower_ascii().starts_with(words))
        is some(words) {
      is_under = words.ends_with("under ")
      target = target[words.size..].trim()
    }

    if not target.is_empty() {
      targets.push(Target { words: Name.parse(target).text, source: name, is_under })
    }
  }

  targets
}
