// Shortens an index by folding its slightest subheadings into their parents.
import ./general { is_looked_under, looked_under }
import ./guesses { possible_targets }
import ./heading { Heading }
import ./hidden_pages { has_digit_after_comma, has_no_page_in_name, is_safe_to_cut }
import ./index { Disorder, Index, has_all_above }
import ./layout { Arrangement, arrange }
import ./moves { Move }
import ./outline { Item, outline }
import ./pages { Page }
import ./plan { Choice, Plan }
import ./style { Style }

// `parent` is the entry as it would read afterward. Each cut has a parent of its own, and only
// folds subheadings that have none below them. It saves `lines_saved` if it's taken alone.
pub data Cut { parent: Item, folded: List<Item>, lines_saved: Int }

// `lines_saved` is what the cuts save together.
pub data Proposal { cuts: List<Cut> = [], lines_saved: Int = 0 }

pub spec fn is_pointed_to(index: Index, heading: Heading) -> Bool {
  any _, entry in index.entries { entry.targets.has(heading) }
}

spec fn is_plain_subheading(item: Item) -> Bool {
  item.heading.depth() > 0 and item.subheading_count == 0 and item.targets.is_empty()
}

// The headings that an entry points to, or may mean to.
pub fn never_cut(index: Index) -> List<Heading> {
  claim every heading: Heading {
    if is_pointed_to(index, heading) or is_looked_under(index, heading) { result.has(heading) }
  }

  index.targets() + looked_under(index) + possible_targets(index)
}

// Returns cuts that save at least `excess` lines, or else all that it can find.
pub fn propose(
  index: Index,
  items: [Item],
  arrangement: Arrangement,
  style: Style,
  excess: Int,
  spared: [Heading],
) -> Proposal {
  claim every cut in result.cuts {
    every item in cut.folded {
      not is_pointed_to(index, item.heading) and not spared.has(item.heading)
    }
  }

  claim every cut in result.cuts {
    every item in cut.folded { not is_looked_under(index, item.heading) }
  }

  claim every cut in result.cuts {
    every item in cut.folded { items.has(item) and is_plain_subheading(item) }
  }

  // A cut takes the subheading's name away, and any page in the name would go with it.
  claim every cut in result.cuts {
    every item in cut.folded { has_no_page_in_name(item.heading, index.is_long_book()) }
  }

  claim every cut in result.cuts {
    every item in cut.folded {
      not item.pages.is_empty() and not has_digit_after_comma(item.heading.name())
    }
  }

  claim every cut in result.cuts { cut.lines_saved >= 1 }

  if excess <= 0 { return Proposal {} }
  protected = Set.of(never_cut(index) + spared)
  capitals = arrangement.capitals
  is_long_book = index.is_long_book()

  // Near a loose line, a fold may change which other headings are run in.
  candidates = items
    .filter(
      item => can_fold(item, is_long_book)
        and not protected.has(item.heading)
        and not arrangement.tangle.has(capitals.printed(item))
    )
    .sorted_by(weight)

  // This step is only here to keep the proof quick.
  prove every item in candidates { is_plain_subheading(item) }

  // The lines are counted as they're printed, but a cut names its entries as they're typed.
  printed = items.map(item => capitals.printed(item))
  plan = Plan(printed, candidates.map(item => capitals.printed(item)), arrangement, style, excess)
  cuts = items.filter_map(item => {
    Choice { parent, folded, saved_alone } = try plan.choice(capitals.printed(item).heading)
    Cut {
      parent: Item { ..parent, heading: item.heading, targets: item.targets },
      folded: folded.map(at => candidates[at]),
      lines_saved: saved_alone,
    }
  })

  prove every cut in cuts {
    every item in cut.folded { candidates.has(item) }
  }

  Proposal { cuts, lines_saved: plan.saved }
}

// A subheading's own reference would mislead under the broader heading, and any page numbers that
// are stuck in its name would be lost.
fn can_fold(item: Item, is_long_book: Bool) -> Bool {
  claim if result {
    is_plain_subheading(item) and has_no_page_in_name(item.heading, is_long_book)
  }

  claim if result {
    not item.pages.is_empty() and not has_digit_after_comma(item.heading.name())
  }

  item.heading.depth() > 0
    and item.subheading_count == 0
    and item.targets.is_empty()
    and not item.pages.is_empty()
    and is_safe_to_cut(item.heading, is_long_book)
}

// A subheading that covers fewer pages will be missed less.
fn weight(item: Item) -> Int { item.pages.ranges.sum(range => range.last - range.first + 1) }

pub fn Cut.leaves_long_string(self, style: Style) -> Bool {
  @parent.pages.count() > style.longest_string
}

// Whether folding this subheading would take away nothing but its name.
pub spec fn is_dispensable(index: Index, heading: Heading) -> Bool {
  heading.depth() > 0
    and index.entries.get(heading) is some(entry)
    and entry.targets.is_empty()
    and not index.has_subheadings(heading)
    and not is_pointed_to(index, heading)
    and not is_looked_under(index, heading)
}

spec fn is_folded(index: Index, cuts: [Cut], heading: Heading) -> Bool {
  opaque

  is_dispensable(index, heading) and any cut in cuts {
    any item in cut.folded { item.heading == heading }
  }
}

// The index may have changed since the cuts were proposed, so each subheading is looked at again.
pub fn make_cuts(index: Index, cuts: [Cut]) -> Index {
  claim every page: Page { result.cites(page) == index.cites(page) }
  claim every heading, _ in index.entries {
    if is_pointed_to(index, heading) or is_looked_under(index, heading) { result.has(heading) }
  }

  // The folded subheadings go, and no other heading comes or goes.
  claim every at: Heading {
    result.has(at) == (index.has(at) and not is_folded(index, cuts, at))
  }

  // A heading that stays has its own pages and those of its own folded subheadings, and no others.
  claim every at: Heading {
    every page: Page {
      if not is_folded(index, cuts, at) {
        result.cites_at(at, page)
          == (index.cites_at(at, page) or any below, _ in index.entries {
            below.parent() == at and is_folded(index, cuts, below) and index.cites_at(below, page)
          })
      }
    }
  }

  claim result.has_references_of(index)

  // An Out of order query stays on its entry, or goes to the parent with the pages.
  claim every at: Heading {
    every disorder: Disorder {
      if not is_folded(index, cuts, at) {
        result.has_disorder(at, disorder)
          == (index.has_disorder(at, disorder) or any below, _ in index.entries {
            below.parent() == at
              and is_folded(index, cuts, below)
              and index.has_disorder(below, disorder)
          })
      }
    }
  }

  move = Move.fold(still_to_fold(index, cuts))
  prove every source, _ in index.entries {
    index.has(move.destination(source)) and not is_folded(index, cuts, move.destination(source))
  }

  prove every source, _ in index.entries {
    every at: Heading {
      if move.destination(source).is_within(at) { index.has(at) and not is_folded(index, cuts, at) }
    }
  } by {
    has_all_above(index, move.destination(source), at)
  }

  prove every source, entry in index.entries {
    every target in entry.targets {
      move.destination(source) == source and move.destination(target) == target
    }
  }

  move.apply(index)
}

// So looking again only passes over a cut that's out of date.
pub proof fn fresh_cuts_are_all_made(index: Index, style: Style, excess: Int, spared: [Heading]) {
  claim if outline(index, style) returns items
      and arrange(items, style) returns arrangement
      and propose(index, items, arrangement, style, excess, spared) returns proposal {
    every cut in proposal.cuts {
      every item in cut.folded { is_folded(index, proposal.cuts, item.heading) }
    }
  }
}

fn still_to_fold(index: Index, cuts: [Cut]) -> List<Heading> {
  claim every heading: Heading { result.has(heading) == is_folded(index, cuts, heading) }

  (targets, subheadings) = (Set.of(index.targets() + looked_under(index)), index.subheadings())
  cuts.flat_map(cut => cut.folded.map(item => item.heading)).filter(heading => {
    heading.depth() > 0
      and index.entries.get(heading) is some(entry)
      and entry.targets.is_empty()
      and not subheadings.has(heading)
      and not targets.has(heading)
  })
}
