// Words an entry as it's printed, along with any subheadings that are run in after it.
import ./emphasis { Face, Span, spans_of_each }
import ./locators { Elision }
import ./outline { Item }
import ./punctuation { ends_in_stop }

pub data Paragraph { item: Item, run_in: List<Item> = [] }

pub fn Paragraph.items(self) -> List<Item> { [@item] + @run_in }

// Gives each entry a paragraph of its own.
pub fn indented(items: [Item]) -> List<Paragraph> { items.map(item => Paragraph { item }) }

// The whole index as text, with a line for each paragraph.
pub fn write_index(paragraphs: [Paragraph], elision: Elision) -> Text {
  paragraphs.map(it => "{"  ".repeat(it.item.heading.depth())}{it.wording(elision)}\n").join("")
}

pub fn Paragraph.wording(self, elision: Elision) -> Text { @pieces(elision, :plain).join("") }

pub fn Paragraph.spans(self, elision: Elision) -> List<Span> {
  spans_of_each(@pieces(elision, :italic))
}

// The face is that of "see".
fn Paragraph.pieces(self, elision: Elision, face: Face) -> List<Text> {
  last = @run_in.last() else return entry_pieces(@item, elision, face)
  opening(@item, elision)
    + @run_in[..@run_in.size - 1].flat_map(subheading => middle(subheading, elision, face))
    + closing(@item, last, elision, face)
}

pub fn entry_pieces(item: Item, elision: Elision, face: Face) -> List<Text> {
  pieces = item.name_and_pages(elision)
  if item.targets.is_empty() { pieces } else { pieces + references(item, item.stop(), face) }
}

// These are the three parts of a run-in paragraph. No word runs from one into the next.
pub fn opening(item: Item, elision: Elision) -> List<Text> {
  item.name_and_pages(elision) + [if item.pages.is_empty() { ": " } else { "; " }]
}

pub fn middle(subheading: Item, elision: Elision, face: Face) -> List<Text> {
  subheading_pieces(subheading, elision, face) + ["; "]
}

pub fn closing(item: Item, last: Item, elision: Elision, face: Face) -> List<Text> {
  pieces = subheading_pieces(last, elision, face)
  has_stop = ends_in_stop(pieces[pieces.size - 1])
  pieces + references(item, if has_stop { "" } else { "." }, face)
}

pub fn subheading_pieces(item: Item, elision: Elision, face: Face) -> List<Text> {
  pieces = item.name_and_pages(elision)
  if item.targets.is_empty() { return pieces }
  pieces + [" ({face.fence}{item.see().lower_ascii()}{face.fence} "] + item.target_pieces() + [")"]
}

fn references(item: Item, stop: Str, face: Face) -> List<Text> {
  if item.targets.is_empty() { return [] }
  ["{stop} {face.fence}{item.see()}{face.fence} "] + item.target_pieces()
}
