// Narrows an outline to the entries that have some words, or that cite a page.
import text_search
import ./emphasis { without_emphasis }
import ./heading { Heading }
import ./locators { parse_range }
import ./outline { Item }
import ./pages { Range }

// The headings above each match are kept too, and so is `pinned`, whether it matches or not.
pub fn search(items: [Item], typed: Str, pinned: Heading?) -> List<Item> {
  wanted = parse_range(typed)
  var kept = Set<Heading>()

  // Going backward reaches each subheading before its parent.
  for item in reverse items {
    heading = item.heading
    is_match = text_search.contains(without_emphasis(heading.title()), typed.trim())
      or (wanted is some(sought) and item.pages.ranges.any(range => shares_a_leaf(range, sought)))
    if is_match or heading == pinned { kept.add(heading) }
    if kept.has(heading) and heading.parent() is some(parent) { kept.add(parent) }
  }

  items.filter(item => kept.has(item.heading))
}

// Someone who is checking page 45 wants its figures and notes too, but not plate 45 or page xlv.
fn shares_a_leaf(range: Range, sought: Range) -> Bool {
  range.first <= sought.last
    and sought.first <= range.last
    and range.marking.is_roman == sought.marking.is_roman
    and range.marking.is_insert() == sought.marking.is_insert()
}
