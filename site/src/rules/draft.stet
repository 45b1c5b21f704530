// All of the work on one book's index. Undo goes back to an earlier one of these.
import json { Json }
import ./heading { Heading }
import ./hidden_pages { has_pages_in_name }
import ./index { Disorder, Entry, Index }
import ./moves { Move, has_every_target, lands, takes_old_place }
import ./name { Name }
import ./pages { Page, Pages }
import ./queries { Query }
import ./reader { Separator, parse_index }

pub type Allowance = Int where it >= 1, "Allow at least one line."

pub data Draft {
  index: Index,
  pasted: Text,
  standing: Set<Query> = Set(),  // The checker has seen these, and left them as they are.
  allowance: Allowance? = none,  // The book has room for this many lines.
  spared: List<Heading> = [],    // The checker doesn't want these subheadings cut.
  separator: Separator? = none,  // This is how `pasted` was read. With none, it was by the guess.
}

Draft is Json

pub fn Draft.new(pasted: Str, separator: Separator? = none) -> Draft {
  Draft { index: parse_index(pasted, separator: separator), pasted, separator }
}

spec fn Draft.differs_only_in_index(self, other: Draft) -> Bool {
  identical(self, Draft { ..other, index: @index })
}

fn Draft.after(self, move: Move) -> Draft {
  claim identical(result.index, move.apply(@index))

  // A subheading that the checker kept is still kept, wherever it goes.
  claim every at: Heading {
    result.spared.has(at) == any kept in @spared { move.destination(kept) == at }
  }

  claim identical(result, Draft { ..self, index: result.index, spared: result.spared })

  Draft {
    ..self,
    index: move.apply(@index),
    spared: @spared.map(heading => move.destination(heading)),
  }
}

// Every heading arrives, and none is invented. The old one is gone, unless another takes its place,
// as "a: b: b" does when "a: b" is folded.
spec fn headings_follow(before: Index, after: Index, from: Heading, to: Heading) -> Bool {
  all_arrive = every source, _ in before.entries {
    any at, _ in after.entries { lands(source, at, from, to) }
  }

  none_is_invented = every above, _ in after.entries {
    any source, _ in before.entries {
      any at: Heading { lands(source, at, from, to) and at.is_within(above) }
    }
  }

  is_retaken = to.is_within(from) or any below, _ in before.entries { lands(below, from, from, to) }
  all_arrive and none_is_invented and (is_retaken or not after.has(from))
}

// Both ends of each reference go with their headings, unless they become one. There are no others.
spec fn references_follow(before: Index, after: Index, from: Heading, to: Heading) -> Bool {
  every at: Heading {
    every target: Heading {
      after.refers(at, target) == any source, _ in before.entries {
        lands(source, at, from, to) and any former: Heading {
          before.refers(source, former)
            and lands(former, target, from, to)
            and (at != target or source == former)
        }
      }
    }
  }
}

// Each Out of order query goes with its heading, and there are no others.
spec fn disorders_follow(before: Index, after: Index, from: Heading, to: Heading) -> Bool {
  every at: Heading {
    every disorder: Disorder {
      after.has_disorder(at, disorder) == any source, _ in before.entries {
        lands(source, at, from, to) and before.has_disorder(source, disorder)
      }
    }
  }
}

// This is how a heading is renamed, nested, promoted, merged or folded.
pub fn Draft.refiled(self, from: Heading, to: Heading) -> Draft {
  claim every page: Page { result.index.cites(page) == @index.cites(page) }

  // Pages go with their heading, and nowhere else.
  claim every at: Heading {
    every page: Page {
      result.index.cites_at(at, page) == any source, _ in @index.entries {
        lands(source, at, from, to) and @index.cites_at(source, page)
      }
    }
  }

  claim references_follow(@index, result.index, from, to)
  claim disorders_follow(@index, result.index, from, to)
  claim if has_every_target(@index) { has_every_target(result.index) }
  claim headings_follow(@index, result.index, from, to)
  claim if @index.has(from) { result.index.has(to) }
  claim every kept in @spared {
    if @index.has(kept) {
      any at in result.spared { lands(kept, at, from, to) }
    }
  }

  claim identical(result, Draft { ..self, index: result.index, spared: result.spared })

  move = Move.refile(@index, from, to)
  prove every source, _ in @index.entries {
    every at: Heading {
      lands(source, at, from, to) == (move.destination(source) == at)
    }
  }

  prove every _, entry in @index.entries {
    every former in entry.targets {
      every at: Heading {
        lands(former, at, from, to) == (move.destination(former) == at)
      }
    }
  }

  prove every source, _ in @index.entries {
    if move.destination(source).is_within(from) and not to.is_within(from) {
      any below, _ in @index.entries { lands(below, from, from, to) }
    }
  } by {
    takes_old_place(@index, source, move.destination(source), from, to)
  }

  @after(move)
}

pub data NameIsQueried {}

pub fn Draft.merged(self, heading: Heading, into: Heading, leaves_reference: Bool) -> Draft {
  // The heading's name goes, and any page in it would go too.
  claim fails
    == (has_pages_in_name(heading, @index.is_long_book())
      and not @standing.has(:pages_in_name(heading)))

  spec moved = @refiled(heading, into)
  claim fails or every page: Page { result.index.cites(page) == @index.cites(page) }
  claim fails or (result.index.has_pages_of(moved.index) and result.differs_only_in_index(moved))
  claim fails or result.index.has_disorders_of(moved.index)
  claim fails or leaves_reference or identical(result, moved)
  claim fails or every at, _ in moved.index.entries { result.index.has(at) }
  claim fails
    or every at, _ in result.index.entries { moved.index.has(at) or heading.is_within(at) }

  // The only new reference is the one that was asked for, and it leads somewhere.
  claim fails or every at: Heading {
    every target: Heading {
      result.index.refers(at, target)
        == (moved.index.refers(at, target)
          or (leaves_reference and at == heading and target == into))
    }
  }

  claim if succeeds and has_every_target(@index) and @index.has(heading) {
    has_every_target(result.index)
  }

  if has_pages_in_name(heading, @index.is_long_book())
      and not @standing.has(:pages_in_name(heading)) {
    fail NameIsQueried {}
  }

  next = @refiled(heading, into)
  if leaves_reference { next.with_added(heading, Entry { targets: [into] }) } else { next }
}

// Gives an entry the pages and the name that were typed on its card.
pub fn Draft.revised(self, heading: Heading, name: Name, pages: Pages) -> Draft {
  require @index.has(heading)
  spec renamed = heading.renamed(name.text)

  // Only this entry's own pages can be lost, even if its new name merges it with another.
  claim every at: Heading {
    every page: Page {
      result.index.cites_at(at, page) == any source, _ in @index.entries {
        lands(source, at, heading, renamed)
          and if source == heading { pages.cites(page) } else { @index.cites_at(source, page) }
      }
    }
  }

  // Different pages settle this entry's Out of order queries, and no other's. A name settles none.
  claim every at: Heading {
    every disorder: Disorder {
      result.index.has_disorder(at, disorder) == any source, entry in @index.entries {
        lands(source, at, heading, renamed)
          and @index.has_disorder(source, disorder)
          and (source != heading or pages == entry.pages)
      }
    }
  }

  claim references_follow(@index, result.index, heading, renamed)
  claim headings_follow(@index, result.index, heading, renamed)
  claim every kept in @spared {
    if @index.has(kept) {
      any at in result.spared { lands(kept, at, heading, renamed) }
    }
  }

  claim identical(result, Draft { ..self, index: result.index, spared: result.spared })

  next = @retyped(heading, name, pages)
  prove every source, _ in @index.entries { next.index.entries.has(source) }
  prove every source, _ in next.index.entries { @index.entries.has(source) }

  prove every source: Heading {
    every at: Heading { lands(source, at, heading, heading) == (at == source) }
  }

  to = heading.renamed(name.text)
  if to == heading { next } else { next.refiled(heading, to) }
}

// This is all that a card changes, apart from the heading.
fn Draft.retyped(self, heading: Heading, name: Name, pages: Pages) -> Draft {
  require @index.has(heading)
  claim every at: Heading { result.index.has(at) == @index.has(at) }
  claim result.index.has_references_of(@index) and result.differs_only_in_index(self)
  claim every at: Heading {
    every page: Page {
      result.index.cites_at(at, page)
        == if at == heading { pages.cites(page) } else { @index.cites_at(at, page) }
    }
  }

  claim every at: Heading {
    every disorder: Disorder {
      result.index.has_disorder(at, disorder)
        == (@index.has_disorder(at, disorder)
          and (at != heading or pages == @index.entries[heading].pages))
    }
  }

  var next = copy self
  next.index.replace(heading, @index.entries[heading].retyped(name, pages))
  next
}

// Adds pages or references to a heading, which may be new.
pub fn Draft.with_added(self, heading: Heading, entry: Entry) -> Draft {
  claim every at: Heading {
    every page: Page {
      result.index.cites_at(at, page)
        == (@index.cites_at(at, page) or (at == heading and entry.pages.cites(page)))
    }
  }

  claim every at: Heading {
    every target: Heading {
      result.index.refers(at, target)
        == (@index.refers(at, target) or (at == heading and entry.targets.has(target)))
    }
  }

  claim if entry.disorders.is_empty() { result.index.has_disorders_of(@index) }
  claim result.index.has(heading) and every at, _ in @index.entries { result.index.has(at) }
  claim every at, _ in result.index.entries { @index.has(at) or heading.is_within(at) }
  claim result.differs_only_in_index(self)

  var next = copy self
  next.index.file(heading, entry)
  next
}

// Puts other references in the place of one. With no others, it's just removed.
pub fn Draft.repointed(self, source: Heading, target: Heading, better: [Heading]) -> Draft {
  require @index.has(source)
  claim every at: Heading {
    every other: Heading {
      result.index.refers(at, other)
        == if at == source {
          better.has(other) or (other != target and @index.refers(at, other))
        } else {
          @index.refers(at, other)
        }
    }
  }

  claim every at: Heading { result.index.has(at) == @index.has(at) }
  claim result.index.has_pages_of(@index) and result.differs_only_in_index(self)
  claim result.index.has_disorders_of(@index)

  var next = copy self
  next.index.remove_target(source, target)
  next.index.file(source, Entry { targets: better })
  next
}

pub fn Draft.without(self, heading: Heading) -> Draft {
  claim every at: Heading {
    if at.is_within(heading) {
      not result.index.has(at)
    } else {
      result.index.entries.get(at) == @index.entries.get(at)
    }
  }

  claim result.differs_only_in_index(self)

  var next = copy self
  next.index.delete(heading)
  next
}
