// The pages that an entry cites, kept as ranges that never overlap.
import json { Json }

pub type PageNumber = Int where 1 <= it <= 99_999

// How a page number is written: in roman numerals or not, and with what on each side of it, as in
// "*45*", "45f" or "plate 45". Each publisher has its own marks, so they're kept as they were
// typed.
pub data Marking { is_roman: Bool = false, before: Text = "", after: Text = "" }
Marking is Json

// Whether the number counts something other than pages, as in "plate 4".
pub fn Marking.is_insert(self) -> Bool { @before.ends_with(" ") }

// Word's captions have the hyphen that doesn't break.
const chapter_joiners: List<Text> = ["-", "‐", "‑", "."]

// "table 12-3" is one table, which is kept as the number 12 with "-3" after it. This gives what
// follows the hyphen or the full stop. It's none for any other mark, as for "plates 3-4".
pub fn Marking.within_chapter(self) -> Str? {
  if @is_roman or not @is_insert() or @before.lower_ascii().ends_with("plates ") { return none }
  joiner = try chapter_joiners.first_where(it => @after.starts_with(it))
  rest = @after[joiner.size..]
  if rest.get(0) is some('0'..='9') { rest } else { none }
}

pub fn Marking.is_by_chapter(self) -> Bool { @within_chapter() is not none }

// The text on page 45 and the illustration on page 45 are two different things to cite.
pub data Page { number: PageNumber, marking: Marking = Marking {} }

pub data Range { first: PageNumber, last: PageNumber, marking: Marking = Marking {} }
  where first <= last

Range is Json

pub fn Range.cites(self, page: Page) -> Bool {
  page.marking == @marking and @first <= page.number <= @last
}

// With a reach of 0, two ranges meet if they share a page. With 1, it's enough that they touch,
// unless their numbers are chapters.
type Reach = Int where 0 <= it <= 1

fn Range.meets(self, other: Range, reach: Reach) -> Bool {
  @first <= other.last + reach
    and other.first <= @last + reach
    and @marking == other.marking
    and (not @marking.is_by_chapter() or (@first <= other.last and other.first <= @last))
}

// An index lists the front matter, then the text, and then any plates.
fn Range.rank(self) -> (Bool, Bool, Int, Str, Str) {
  (@marking.is_insert(), not @marking.is_roman, @first, @marking.before, @marking.after)
}

fn Range.without(self, gone: Range) -> List<Range> {
  claim every page: Page {
    any_cites(result, page) == (@cites(page) and not gone.cites(page))
  }

  if not @meets(gone, 0) { return [self] }
  var left = List<Range>()
  if @first < gone.first { left.push(Range { ..self, last: gone.first - 1 }) }
  if gone.last < @last { left.push(Range { ..self, first: gone.last + 1 }) }
  left
}

pub fn any_cites(ranges: [Range], page: Page) -> Bool { ranges.any(range => range.cites(page)) }

// This states the rule without using `meets`, so that a slip there can't hide itself.
fn are_apart(a: Range, b: Range) -> Bool {
  a.last < b.first or b.last < a.first or a.marking != b.marking
}

// "fig. 4.2" and "fig. 5.2" have one mark, but there's no such thing as "fig. 4–5.2".
pub spec fn keeps_chapters_apart(ranges: [Range]) -> Bool {
  every range in ranges {
    not range.marking.is_by_chapter() or range.first == range.last
  }
}

pub type Pages { pub readonly ranges: List<Range> }
  // No page is cited twice.
  // allow(slow-guard): One entry has few ranges.
  claim every later in 0..@ranges.size {
    every earlier in 0..later { are_apart(@ranges[earlier], @ranges[later]) }
  }

pub Pages is Json

pub fn Pages.new() -> Pages { Pages { ranges: [] } }

pub fn Pages.of(ranges: [Range]) -> Pages {
  claim every page: Page { result.cites(page) == any_cites(ranges, page) }
  claim if keeps_chapters_apart(ranges) { keeps_chapters_apart(result.ranges) }

  joined(ranges, 0)
}

// This also runs consecutive pages together, so a whole book's pages come to a few ranges.
pub fn Pages.covering(ranges: [Range]) -> Pages {
  claim every page: Page { result.cites(page) == any_cites(ranges, page) }

  joined(ranges, 1)
}

pub fn Pages.cites(self, page: Page) -> Bool { any_cites(@ranges, page) }

pub fn Pages.is_empty(self) -> Bool { @ranges.is_empty() }

// The number of places that a reader would have to turn to.
pub fn Pages.count(self) -> Size { @ranges.size }

pub fn Pages.add_all(edit self, other: Pages) {
  claim every page: Page { @cites(page) == (old @cites(page) or other.cites(page)) }
  claim if keeps_chapters_apart(old @ranges) and keeps_chapters_apart(other.ranges) {
    keeps_chapters_apart(@ranges)
  }

  if @is_empty() {
    self = other
    return
  }

  for range in other.ranges { @add(range, 0) }
}

// Runs consecutive pages together, so that "12, 13–14" becomes "12–14". To an indexer the first is
// two mentions and the second is one discussion, so this is only done when it's asked for.
pub fn Pages.closed_up(self) -> Pages {
  claim every page: Page { result.cites(page) == @cites(page) }
  claim if keeps_chapters_apart(@ranges) { keeps_chapters_apart(result.ranges) }

  joined(@ranges, 1)
}

pub fn Pages.without(self, other: Pages) -> Pages {
  claim every page: Page {
    result.cites(page) == (@cites(page) and not other.cites(page))
  }

  var left = @ranges
  for at, gone in other.ranges {
    invariant every page: Page {
      any_cites(left, page) == (@cites(page) and not any_cites(other.ranges[..at], page))
    }

    left = left.flat_map(range => range.without(gone))
  }

  Pages.of(left)
}

fn joined(ranges: [Range], reach: Reach) -> Pages {
  claim every page: Page { result.cites(page) == any_cites(ranges, page) }
  claim if keeps_chapters_apart(ranges) { keeps_chapters_apart(result.ranges) }

  var pages = Pages()
  for range in ranges { pages.add(range, reach) }
  pages
}

// The new range swallows each range that it meets, until it meets no more.
fn Pages.add(edit self, range: Range, reach: Reach) {
  claim every page: Page { @cites(page) == (old @cites(page) or range.cites(page)) }
  claim if keeps_chapters_apart(old @ranges) and keeps_chapters_apart([range]) {
    keeps_chapters_apart(@ranges)
  }

  var grown = range
  while @ranges.find_where(other => other.meets(grown, reach)) is some(at) {
    invariant every page: Page {
      (@cites(page) or grown.cites(page)) == (old @cites(page) or range.cites(page))
    }

    met = @ranges.remove(at)
    grown = Range { ..grown, first: min(grown.first, met.first), last: max(grown.last, met.last) }
  }

  @ranges.insert(@ranges.partition_point(other => other.rank() < grown.rank()), grown)
}
