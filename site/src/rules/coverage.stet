// Where in the book an entry's pages fall, for drawing them along a line.
import ./outline { Item }
import ./pages { Marking, Pages, Range }

// `start` and `width` are percentages of the book's length.
pub data Stretch { start: F64, width: F64, is_marked: Bool }

// The front matter and the plates are numbered separately, so they have no place on the line.
fn is_in_main_text(range: Range) -> Bool {
  not range.marking.is_roman and not range.marking.is_insert()
}

pub fn last_page(items: [Item]) -> Int {
  var last = 1
  for item in items {
    for range in item.pages.ranges {
      if is_in_main_text(range) { last = max(last, range.last) }
    }
  }

  last
}

pub fn stretches(pages: Pages, book_length: Int) -> List<Stretch> {
  page_width = 100.0 / F64(book_length)
  pages.ranges.filter(is_in_main_text).map(range => Stretch {
    start: F64(range.first - 1) * page_width,
    width: F64(range.last - range.first + 1) * page_width,
    is_marked: range.marking != Marking {},
  })
}
