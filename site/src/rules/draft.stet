// All of the work on one book's index. Undo goes back to an earlier one of these.
import json { Json }
import ./heading { Heading }
import ./index { Index }
import ./moves { Move, has_every_target, lands, takes_old_place }
import ./pages { Page }
import ./queries { Query }
import ./reader { parse_index }

pub type Allowance = Int where it >= 1, "Allow at least one line."

pub data Draft {
  index: Index,
  pasted: Text,
  standing: Set<Query> = Set(),  // The checker has seen these, and left them as they are.
  allowance: Allowance? = none,  // The book has room for this many lines.
  spared: List<Heading> = [],    // The checker doesn't want these subheadings cut.
}

Draft is Json

pub fn Draft.new(pasted: Str) -> Draft { Draft { index: parse_index(pasted), pasted } }

fn Draft.after(self, move: Move) -> Draft {
  claim identical(result.index, move.apply(@index))

  // A subheading that the checker kept is still kept, wherever it goes.
  claim every at: Heading {
    result.spared.has(at) == any kept in @spared { move.destination(kept) == at }
  }

  claim identical(result, Draft { ..self, index: result.index, spared: result.spared })

  Draft {
    ..self,
    index: move.apply(@index),
    spared: @spared.map(heading => move.destination(heading)),
  }
}

// This is how a heading is renamed, nested, promoted, merged or folded.
pub fn Draft.refiled(self, from: Heading, to: Heading) -> Draft {
  claim every page: Page { result.index.cites(page) == @index.cites(page) }

  // Pages go with their heading, and nowhere else.
  claim every at: Heading {
    every page: Page {
      result.index.cites_at(at, page) == any source, _ in @index.entries {
        lands(source, at, from, to) and @index.cites_at(source, page)
      }
    }
  }

  // So do both ends of a reference, unless the two have become one entry.
  claim every at: Heading {
    every target: Heading {
      result.index.refers(at, target) == any source, entry in @index.entries {
        lands(source, at, from, to) and any former in entry.targets {
          lands(former, target, from, to) and (at != target or source == former)
        }
      }
    }
  }

  claim if has_every_target(@index) { has_every_target(result.index) }
  claim if @index.has(from) { result.index.has(to) }

  // The old heading is gone, unless another takes its place, as "a: b: b" does if "a: b" is folded.
  claim if result.index.has(from) {
    to.is_within(from) or any below, _ in @index.entries { lands(below, from, from, to) }
  }

  claim every kept in @spared {
    if @index.has(kept) {
      any at in result.spared { lands(kept, at, from, to) }
    }
  }

  claim identical(result, Draft { ..self, index: result.index, spared: result.spared })

  move = Move.refile(@index, from, to)
  prove every source, _ in @index.entries {
    every at: Heading {
      lands(source, at, from, to) == (move.destination(source) == at)
    }
  }

  prove every _, entry in @index.entries {
    every former in entry.targets {
      every at: Heading {
        lands(former, at, from, to) == (move.destination(former) == at)
      }
    }
  }

  prove every source, _ in @index.entries {
    if move.destination(source).is_within(from) and not to.is_within(from) {
      any below, _ in @index.entries { lands(below, from, from, to) }
    }
  } by {
    takes_old_place(@index, source, move.destination(source), from, to)
  }

  @after(move)
}
