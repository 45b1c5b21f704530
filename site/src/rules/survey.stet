// What the checks need to know about an index, worked out once for all of them.
import ./heading { Heading }
import ./index { Index }
import ./pages { Pages }

pub type Survey {
  pub readonly index: Index,
  subheadings: Map<Heading, List<Heading>>,
  pages: Map<Heading, Pages>,
}

pub fn Survey.new(index: Index) -> Survey {
  var pages = Map<Heading, Pages>()
  for heading, entry in index.entries {
    for size in 1..=heading.names.size {
      pages.get_or_insert(Heading { names: heading.names[..size] }, Pages()).add_all(entry.pages)
    }
  }

  Survey { index, subheadings: index.subheadings(), pages }
}

// A heading's pages, together with those of all that's below it.
pub fn Survey.pages_within(self, heading: Heading) -> read Pages { @pages[heading] }

pub fn Survey.below(self, heading: Heading) -> List<Heading> { @subheadings.get(heading) else [] }
