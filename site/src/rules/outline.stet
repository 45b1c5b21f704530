// Puts an index in order, and words the parts of each entry.
import ./general { rank_in_list }
import ./heading { Heading }
import ./index { Index }
import ./locators { Elision, in_printed_order, page_pieces }
import ./name { Name }
import ./pages { Pages }
import ./punctuation { ends_in_inner_comma, ends_in_stop }
import ./style { Style }

pub data Item {
  key heading: Heading,
  pages: Pages,
  targets: List<Heading>,
  subheading_count: Size,
  comma_inside: Text = "",  // `name` joins this to the heading's text.
}

pub fn outline(index: Index, style: Style) -> List<Item> {
  // Ordering never adds, drops or rewords a heading, a page or a reference.
  claim is_permutation(result.map(item => item.heading), index.entries.keys())
  claim every item in result {
    index.entries.get(item.heading) is some(entry)
      and item.pages == entry.pages
      and item.comma_inside == entry.comma_inside
      and is_permutation(item.targets, entry.targets)
  }

  claim every item in result {
    (item.subheading_count > 0) == index.has_subheadings(item.heading)
  }

  subheadings = index.subheadings()
  style.alphabet.sort(index.entries.keys()).map(heading => {
    entry = index.entries[heading]
    Item {
      heading,
      pages: entry.pages,
      targets: sort_targets(entry.targets, index, style),
      subheading_count: subheadings.get(heading)?.size else 0,
      comma_inside: entry.comma_inside,
    }
  })
}

fn sort_targets(targets: [Heading], index: Index, style: Style) -> List<Heading> {
  style.alphabet.sort(targets).sorted_by(target => rank_in_list(index, target))
}

// Makes this entry as it would be, once one of its subheadings had been folded into it.
pub fn Item.fold(edit self, subheading: Item) {
  @pages.add_all(subheading.pages)
  @subheading_count -= 1
}

// "See" tells the reader that there's nothing here.
pub fn Item.see(self) -> Str {
  if @pages.is_empty() and @subheading_count == 0 { "See" } else { "See also" }
}

// The full stop before a cross-reference, which "Smith, J." and "*12ff.*" have already.
pub fn Item.stop(self) -> Str {
  ranges = in_printed_order(@pages)
  ending: Str = if ranges.last() is some(range) { range.marking.after } else { @heading.name() }
  if ends_in_stop(ending) { "" } else { "." }
}

// The targets' names, and the punctuation between them.
pub fn Item.target_pieces(self) -> List<Text> {
  var pieces = List<Text>()
  for target in @targets {
    for depth, name in target.names {
      if not pieces.is_empty() {
        pieces.push(if depth == 0 { "; " } else { ": " })
      }

      pieces.push(name)
    }
  }

  pieces
}

pub fn Item.name(self) -> Name { Name { text: @heading.name(), comma_inside: @comma_inside } }

// The name as it's printed, and what comes between that and the pages.
pub fn Item.before_pages(self) -> (Text, Text) {
  if @pages.is_empty() { return (@heading.name(), "") }
  name = @name().typed()
  gap = if ends_in_inner_comma(name) { " " } else { ", " }
  (name, gap)
}

pub fn Item.name_and_pages(self, elision: Elision) -> List<Text> {
  (name, gap) = @before_pages()
  var pieces: List<Text> = [name]
  if not @pages.is_empty() { pieces += [gap] + page_pieces(@pages, elision) }
  pieces
}
