// Compares an index with the text that was pasted. Reading that text again would only repeat the
// reader's mistakes, so this also goes through it for numbers, knowing nothing of entries or marks.
import unicode
import ./index { Index }
import ./locators { dashes, write_pages }
import ./pages { Marking, Page, PageNumber, Pages, Range }
import ./roman

pub data Audit {
  dropped: Pages,   // These were read as pages, and are no longer cited.
  vanished: Pages,  // These numbers weren't read as pages, and are now nowhere in the index.
  unpasted: Pages,  // These numbers are in the index, and nowhere in the pasted text.
}

// `original` is how `pasted` was read, and `printed` is the text of `current`.
pub fn Audit.new(pasted: Str, original: Index, printed: Str, current: Index) -> Audit {
  claim every page: Page {
    result.dropped.cites(page) == (original.cites(page) and not current.cites(page))
  }

  dropped = original.all_pages().without(current.all_pages())
  (before, after) = (numbers_in(pasted), numbers_in(printed))
  Audit {
    dropped,
    vanished: before.without(after).without(numbers_in(write_pages(dropped, :full))),
    unpasted: after.without(before),
  }
}

type Run = digits | letters | other

fn run_of(c: Char) -> Run {
  if c is '0'..='9' { :digits } else if unicode.is_letter(c) { :letters } else { :other }
}

// Every number or numeral that could be a page, wherever it stands, and those within each range.
fn numbers_in(text: Str) -> Pages {
  var found = List<Range>(), gap = ""
  for run in text.char_list().chunks_by(run_of) {
    word = Text.from_chars(run)
    is_roman = run_of(run[0]) != :digits
    number = PageNumber.of((if is_roman { roman.parse(word) } else { word.to_int() }) else 0) else {
      gap.add(word)
      continue
    }

    if edit found.last() is some(range)
        and is_range_dash(gap)
        and range.marking.is_roman == is_roman
        and (if is_roman { some(number) } else { in_full(word, range.last) }) is some(last)
        and last >= range.last {
      range.last = last
    } else {
      found.push(Range { first: number, last: number, marking: Marking { is_roman } })
    }

    gap.clear()
  }

  Pages.covering(found)
}

// A mark may come before the dash, as in "45f–47f", and a line may be broken after it.
fn is_range_dash(gap: Str) -> Bool {
  start = unicode.trim(gap.replace("*", ""))
  dash = dashes.first_where(it => start.ends_with(it)) else return false
  gap.cut_last_text(dash).0.bytes.find_in(ascii_set(",;\r\n")) is none
}

// The "5" of "123–5" stands for 125.
fn in_full(ending: Str, first: PageNumber) -> PageNumber? {
  spelled = "{first}"
  PageNumber.of(try "{spelled[..max(spelled.size - ending.size, 0)]}{ending}".to_int())
}
