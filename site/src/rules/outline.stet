// Puts an index in order, and words each entry as it's printed.
import ./heading { Heading }
import ./index { Index }
import ./links { Scope, scope_of }
import ./locators { Elision, write_pages }
import ./pages { Pages }
import ./style { Style }

pub data Item { key heading: Heading, pages: Pages, targets: List<Heading>, subheading_count: Size }

pub fn outline(index: Index, style: Style) -> List<Item> {
  // Ordering never adds, drops or rewords a heading, a page or a reference.
  claim is_permutation(result.map(item => item.heading), index.entries.keys())
  claim every item in result {
    index.entries.get(item.heading) is some(entry)
      and item.pages == entry.pages
      and is_permutation(item.targets, entry.targets)
  }

  claim every item in result {
    (item.subheading_count > 0) == index.has_subheadings(item.heading)
  }

  subheadings = index.subheadings()
  style.alphabet.sort(index.entries.keys()).map(heading => {
    entry = index.entries[heading]
    Item {
      heading,
      pages: entry.pages,
      targets: sort_targets(entry.targets, index, style),
      subheading_count: subheadings.get(heading)?.size else 0,
    }
  })
}

fn sort_targets(targets: [Heading], index: Index, style: Style) -> List<Heading> {
  style.alphabet.sort(targets).sorted_by(target => {
    Int(if index.has(target) { Scope.one_heading } else { scope_of(target.title()) })
  })
}

// "See" tells the reader that there's nothing here.
pub fn Item.see(self) -> Str {
  if @pages.is_empty() and @subheading_count == 0 { "See" } else { "See also" }
}

// The full stop before a cross-reference, which a name such as "Smith, J." has already.
pub fn Item.stop(self) -> Str {
  if @pages.is_empty() and @heading.name().ends_with(".") { "" } else { "." }
}

// `around_see` goes on each side of "See", to put it in italics.
pub fn Item.wording(self, elision: Elision, around_see: Str = "") -> Text {
  var text = Text(@heading.name())
  if not @pages.is_empty() { text.add(", {write_pages(@pages, elision)}") }
  if not @targets.is_empty() {
    titles = @targets.map(target => target.title()).join("; ")
    text.add("{@stop()} {around_see}{@see()}{around_see} {titles}")
  }

  text
}

// The whole index as text, with a line for each entry.
pub fn write_index(items: [Item], elision: Elision) -> Text {
  items.map(item => "{"  ".repeat(item.heading.depth())}{item.wording(elision)}\n").join("")
}
