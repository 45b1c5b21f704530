// Renaming, nesting, promoting, merging and folding all do the same thing: they send each heading
// to a destination, and combine the entries that arrive at the same one.
import ./heading { Heading }
import ./index { Disorder, Entry, Index }
import ./name { Name }
import ./pages { Page, Pages }

// A heading that isn't listed stays where it is.
pub type Move { destinations: Map<Heading, Heading> }

pub fn Move.destination(self, heading: Heading) -> Heading {
  @destinations.get(heading) else heading
}

// Whether `heading` ends up `at` that place, when `from` is refiled as `to`.
pub spec fn lands(heading: Heading, at: Heading, from: Heading, to: Heading) -> Bool {
  opaque

  if heading.is_within(from) {
    at.names == to.names + heading.names[from.names.size..]
  } else {
    at == heading
  }
}

// If a heading lands below the old place, then one that was above it lands on that place.
pub proof fn takes_old_place(
  index: Index,
  heading: Heading,
  at: Heading,
  from: Heading,
  to: Heading,
) {
  decreases heading.names.size
  require index.has(heading) and lands(heading, at, from, to)
  require at.is_within(from) and not to.is_within(from)
  claim any below, _ in index.entries { lands(below, from, from, to) }

  if at != from and heading.parent() is some(parent) and at.parent() is some(above) {
    takes_old_place(index, parent, above, from, to)
  }
}

// Sends a heading to another place or name. Its subheadings go with it, and nothing else moves.
pub fn Move.refile(index: Index, from: Heading, to: Heading) -> Move {
  claim every heading, _ in index.entries {
    if heading.is_within(from) {
      result.destination(heading).names == to.names + heading.names[from.names.size..]
    } else {
      result.destination(heading) == heading
    }
  }

  // A reference to a subheading that's missing follows too, so that it can still be mended.
  claim every _, entry in index.entries {
    every target in entry.targets { lands(target, result.destination(target), from, to) }
  }

  mentioned = index.entries.keys() + index.targets()
  var destinations = Map<Heading, Heading>()
  for done, heading in mentioned {
    invariant every moved, at in destinations { lands(moved, at, from, to) }
    invariant every seen in mentioned[..done] { destinations.has(seen) or not seen.is_within(from) }

    if heading.is_within(from) {
      destinations[heading] = Heading { names: to.names + heading.names[from.names.size..] }
    }
  }

  Move { destinations }
}

// Sends each of these subheadings into its parent.
pub fn Move.fold(subheadings: [Heading]) -> Move {
  claim every heading: Heading {
    result.destination(heading)
      == if subheadings.has(heading) { heading.parent() else heading } else { heading }
  }

  var destinations = Map<Heading, Heading>()
  for heading in subheadings { destinations[heading] = heading.parent() else heading }
  Move { destinations }
}

// When a heading is combined with one that it refers to, that reference has no more work to do.
pub fn Move.combines(self, heading: Heading, target: Heading) -> Bool {
  heading != target and @destination(heading) == @destination(target)
}

pub fn Move.apply(self, index: Index) -> Index {
  // Exactly the same pages are cited, with the same marks.
  claim every page: Page { result.cites(page) == index.cites(page) }

  // Each heading has the pages of the headings that went there, and no others.
  claim every at: Heading {
    every page: Page {
      result.cites_at(at, page) == any source, _ in index.entries {
        @destination(source) == at and index.cites_at(source, page)
      }
    }
  }

  // So it is with the Out of order queries.
  claim every at: Heading {
    every disorder: Disorder {
      result.has_disorder(at, disorder) == any source, _ in index.entries {
        @destination(source) == at and index.has_disorder(source, disorder)
      }
    }
  }

  // A reference follows its target, unless the two have become one entry.
  claim every source, entry in index.entries {
    every target in entry.targets {
      @destination(source) == @destination(target)
        or result.refers(@destination(source), @destination(target))
    }
  }

  // A heading that referred to itself still does, so that it's still flagged.
  claim every source, entry in index.entries {
    if entry.targets.has(source) { result.refers(@destination(source), @destination(source)) }
  }

  // No reference is invented, and none is bent into a loop.
  claim every at: Heading {
    every target: Heading {
      if result.refers(at, target) { @brings_reference(index, at, target) }
    }
  }

  // Every heading arrives.
  claim every source, _ in index.entries { result.has(@destination(source)) }

  // No heading is invented, and one that moved is gone unless another arrived at it or below it.
  claim every at: Heading {
    if result.has(at) {
      any source, _ in index.entries { @destination(source).is_within(at) }
    }
  }

  // So a move can't be the cause of a reference that leads nowhere.
  claim if has_every_target(index) { has_every_target(result) }

  var moved = Index()
  for heading, entry in index.entries {
    invariant every at: Heading {
      every page: Page {
        moved.cites_at(at, page) == any source, _ in index.entries {
          not _rest.has(source) and @destination(source) == at and index.cites_at(source, page)
        }
      }
    }

    invariant every at: Heading {
      every disorder: Disorder {
        moved.has_disorder(at, disorder) == any source, _ in index.entries {
          not _rest.has(source)
            and @destination(source) == at
            and index.has_disorder(source, disorder)
        }
      }
    }

    invariant every source, filed in index.entries {
      _rest.has(source) or every target in filed.targets {
        @combines(source, target) or moved.refers(@destination(source), @destination(target))
      }
    }

    // Each heading so far has arrived.
    invariant every source, _ in index.entries {
      _rest.has(source) or moved.has(@destination(source))
    }

    // Each reference so far came from one in the index.
    invariant every at: Heading {
      every target: Heading {
        if moved.refers(at, target) { @brings_reference(index, at, target) }
      }
    }

    var arriving = copy entry
    arriving.targets = @redirect(heading, entry.targets)
    moved.file(@destination(heading), arriving, gives_up_name: @gives_up_name(index, heading))
  }

  moved
}

// Whether the heading gives up its name for one that's there already.
fn Move.gives_up_name(self, index: Index, heading: Heading) -> Bool {
  destination = @destinations.get(heading) else return false
  destination.name() != heading.name() and index.has(destination)
}

spec fn Move.brings_reference(self, index: Index, at: Heading, target: Heading) -> Bool {
  any source, entry in index.entries {
    @destination(source) == at and any former in entry.targets {
      @destination(former) == target and (at != target or source == former)
    }
  }
}

fn Move.redirect(self, heading: Heading, targets: [Heading]) -> List<Heading> {
  claim every target in targets {
    @combines(heading, target) or result.has(@destination(target))
  }

  claim every found in result {
    any target in targets {
      @destination(target) == found and not @combines(heading, target)
    }
  }

  targets.filter(target => not @combines(heading, target)).map(target => @destination(target))
}

// The number of cross-references that will read differently after the move.
pub fn Move.count_redirected(self, index: Index) -> Int {
  var count = 0
  for heading, entry in index.entries {
    count += entry.targets.count(it => @destination(it) != it and not @combines(heading, it))
  }

  count
}

pub spec fn has_every_target(index: Index) -> Bool {
  every at: Heading {
    every target: Heading {
      if index.refers(at, target) { index.has(target) }
    }
  }
}

// Hands some of a heading's pages down to a subheading, which may be new.
pub fn divide(edit index: Index, heading: Heading, chosen: Pages, name: Name) {
  require index.has(heading)
  claim every page: Page { index.cites(page) == (old index).cites(page) }
  claim every page: Page {
    if (old index).cites_at(heading, page) {
      if chosen.cites(page) {
        index.cites_at(heading.child(name.text), page) and not index.cites_at(heading, page)
      } else {
        index.cites_at(heading, page)
      }
    }
  }

  // Only the subheading gains a page, and only one that was chosen from the heading's.
  claim every at: Heading {
    every page: Page {
      if index.cites_at(at, page) and not (old index).cites_at(at, page) {
        at == heading.child(name.text)
          and chosen.cites(page)
          and (old index).cites_at(heading, page)
      }
    }
  }

  // No other heading loses one.
  claim every at: Heading {
    every page: Page {
      if at != heading and (old index).cites_at(at, page) { index.cites_at(at, page) }
    }
  }

  claim index.has_references_of(old index) and index.has_disorders_of(old index)
  claim every at: Heading {
    index.has(at) == ((old index).has(at) or at == heading.child(name.text))
  }

  entry = copy index.entries[heading]
  kept = entry.pages.without(chosen)
  index.replace(heading, Entry { ..entry, pages: kept })
  index.file(heading.child(name.text), Entry(name, entry.pages.without(kept)))
}
