// An index is a set of headings, each with its pages and its cross-references.
import json { Json }
import ./heading { Heading }
import ./name { Name }
import ./pages { Page, Pages, Range }
import ./years { first_year }

// Pages that were pasted out of order, as they came. The heading that they were pasted under keeps
// two such queries apart if their entries are merged, so that each has to be dealt with.
pub data Disorder { pasted_under: Heading, ranges: List<Range> }
Disorder is Json

// A cross-reference is just its target, which may not exist. Whether it's worded "See" or "See
// also" is decided when it's printed.
pub data Entry {
  pages: Pages = Pages(),
  targets: List<Heading> = [],
  disorders: List<Disorder> = [],
  comma_inside: Text = "",  // The heading has the rest of the entry's `Name`.
}

Entry is Json

pub fn Entry.new(name: Name, take pages: Pages) -> Entry {
  Entry { pages, comma_inside: name.comma_inside }
}

// The entry as its card is saved. Different pages settle its Out of order queries.
pub fn Entry.retyped(self, name: Name, pages: Pages) -> Entry {
  disorders: List<Disorder> = if pages == @pages { @disorders } else { [] }
  Entry { ..self, pages, disorders, comma_inside: name.comma_inside }
}

fn Entry.absorb(edit self, other: Entry, gives_up_name: Bool) {
  claim every page: Page {
    @pages.cites(page) == (old @pages.cites(page) or other.pages.cites(page))
  }

  claim every target: Heading {
    @targets.has(target) == (old @targets.has(target) or other.targets.has(target))
  }

  claim every disorder: Disorder {
    @disorders.has(disorder) == (old @disorders.has(disorder) or other.disorders.has(disorder))
  }

  // This alone says which comma lasts, when entries are pasted, added or moved. The first that's
  // inside wins, unless it was part of a name that has been given up.
  if @comma_inside.is_empty() and not gives_up_name { @comma_inside = other.comma_inside }

  @pages.add_all(other.pages)
  for target in other.targets {
    if not @targets.has(target) { @targets.push(target) }
  }

  for disorder in other.disorders {
    if not @disorders.has(disorder) { @disorders.push(disorder) }
  }
}

pub type Index { pub readonly entries: Map<Heading, Entry> }
  // No subheading is left without the heading above it.
  claim every heading, _ in @entries {
    if heading.parent() is some(parent) { @entries.has(parent) }
  }

pub Index is Json

pub fn Index.new() -> Index { Index { entries: Map() } }

pub fn Index.has(self, heading: Heading) -> Bool { @entries.has(heading) }

// The index has every heading above one of its own, and not just the parent.
pub proof fn has_all_above(index: Index, heading: Heading, above: Heading) {
  decreases heading.names.size
  claim if index.has(heading) and heading.is_within(above) {
    index.has(above) and (heading == above or index.has_subheadings(above))
  }

  if heading.parent() is some(parent) { has_all_above(index, parent, above) }
}

pub spec fn Index.has_subheadings(self, heading: Heading) -> Bool {
  any below, _ in @entries { below.parent() == heading }
}

// The subheadings of each heading that has any.
pub fn Index.subheadings(self) -> Map<Heading, List<Heading>> {
  claim every at: Heading { result.has(at) == @has_subheadings(at) }
  claim every _, headings in result { not headings.is_empty() }

  var below = Map<Heading, List<Heading>>()
  for heading, _ in @entries {
    if heading.parent() is some(parent) { below.get_or_insert(parent, []).push(heading) }
  }

  below
}

pub fn Index.all_pages(self) -> Pages {
  claim every page: Page { result.cites(page) == @cites(page) }

  var pages = Pages()
  for _, entry in @entries {
    invariant every page: Page {
      pages.cites(page)
        == any heading, _ in @entries { not _rest.has(heading) and @cites_at(heading, page) }
    }

    pages.add_all(entry.pages)
  }

  pages
}

// Whether it cites a page as high as a year (see years.stet). A plate's number says nothing of the
// book's length.
pub fn Index.is_long_book(self) -> Bool {
  claim result == any page: Page {
    @cites(page) and page.number >= 1000 and not page.marking.is_insert()
  }

  for heading, entry in @entries {
    for range in entry.pages.ranges {
      if range.last >= first_year and not range.marking.is_insert() {
        prove @cites_at(heading, Page { number: range.last, marking: range.marking })
        return true
      }
    }
  }

  false
}

// Every heading that a cross-reference points to.
pub fn Index.targets(self) -> List<Heading> {
  claim every _, entry in @entries {
    every target in entry.targets { result.has(target) }
  }

  claim every target in result {
    any _, entry in @entries { entry.targets.has(target) }
  }

  var targets = List<Heading>()
  for _, entry in @entries { targets.extend(entry.targets) }
  targets
}

pub spec fn Index.cites_at(self, heading: Heading, page: Page) -> Bool {
  @entries.get(heading) is some(entry) and entry.pages.cites(page)
}

pub spec fn Index.cites(self, page: Page) -> Bool {
  any heading, _ in @entries { @cites_at(heading, page) }
}

pub spec fn Index.refers(self, heading: Heading, target: Heading) -> Bool {
  @entries.get(heading) is some(entry) and entry.targets.has(target)
}

pub spec fn Index.has_disorder(self, heading: Heading, disorder: Disorder) -> Bool {
  @entries.get(heading) is some(entry) and entry.disorders.has(disorder)
}

// Whether each heading cites just what it does in the other index.
pub spec fn Index.has_pages_of(self, other: Index) -> Bool {
  every at: Heading {
    every page: Page { @cites_at(at, page) == other.cites_at(at, page) }
  }
}

// Whether each heading refers to just what it does in the other index.
pub spec fn Index.has_references_of(self, other: Index) -> Bool {
  every at: Heading {
    every target: Heading { @refers(at, target) == other.refers(at, target) }
  }
}

// Whether each heading has just the Out of order queries that it has in the other index.
pub spec fn Index.has_disorders_of(self, other: Index) -> Bool {
  every at: Heading {
    every disorder: Disorder {
      @has_disorder(at, disorder) == other.has_disorder(at, disorder)
    }
  }
}

// Adds to what a heading already has. It's created if it's new, and so are the headings above it.
// `gives_up_name` is for an entry that's folded or merged into one with another name.
pub fn Index.file(edit self, heading: Heading, entry: Entry, gives_up_name: Bool = false) {
  claim @has(heading)
  claim every at: Heading {
    if old @has(at) { @has(at) }
  }

  claim every at: Heading {
    if @has(at) { old @has(at) or heading.is_within(at) }
  }

  claim if heading.parent() is some(parent) and old @has(parent) {
    every at: Heading { @has(at) == (old @has(at) or at == heading) }
  }

  claim every at: Heading {
    every page: Page {
      @cites_at(at, page)
        == (old @cites_at(at, page) or (at == heading and entry.pages.cites(page)))
    }
  }

  claim every at: Heading {
    every target: Heading {
      @refers(at, target)
        == (old @refers(at, target) or (at == heading and entry.targets.has(target)))
    }
  }

  claim every at: Heading {
    every disorder: Disorder {
      @has_disorder(at, disorder)
        == (old @has_disorder(at, disorder) or (at == heading and entry.disorders.has(disorder)))
    }
  }

  if heading.parent() is some(parent) and not @has(parent) { @file(parent, Entry {}) }
  @entries.get_or_insert(heading, Entry {}).absorb(entry, gives_up_name)
}

// Puts an entry in place of what a heading had.
pub fn Index.replace(edit self, heading: Heading, entry: Entry) {
  require @has(heading)
  claim @entries.get(heading) == entry
  claim every at: Heading { at == heading or @entries.get(at) == old @entries.get(at) }

  @entries[heading] = entry
}

pub fn Index.remove_target(edit self, heading: Heading, target: Heading) {
  require @has(heading)
  claim every at: Heading {
    every other: Heading {
      @refers(at, other) == (old @refers(at, other) and not (at == heading and other == target))
    }
  }

  claim @has_pages_of(old self) and @has_disorders_of(old self)
  claim every at: Heading { @has(at) == old @has(at) }

  @entries[heading].targets.retain(other => other != target)
}

// Deletes a heading and all that's below it. References to them are left, to be flagged.
pub fn Index.delete(edit self, heading: Heading) {
  claim every at: Heading {
    if at.is_within(heading) { not @has(at) } else { @entries.get(at) == old @entries.get(at) }
  }

  @entries.retain((other, _) => not other.is_within(heading))
}
