// All of the work on one book's index. Undo goes back to an earlier one of these.
import json { Json }
import ./heading { Heading }
import ./index { Index }
import ./moves { Move }
import ./queries { Query }
import ./reader { parse_index }

pub type Allowance = Int where it >= 1, "Allow at least one line."

pub data Draft {
  index: Index,
  pasted: Text,
  standing: Set<Query> = Set(),  // The checker has seen these, and left them as they are.
  allowance: Allowance? = none,  // The book has room for this many lines.
  spared: List<Heading> = [],    // The checker doesn't want these subheadings cut.
}

Draft is Json

pub fn Draft.new(pasted: Str) -> Draft { Draft { index: parse_index(pasted), pasted } }

pub fn Draft.after(self, move: Move) -> Draft {
  Draft {
    ..self,
    index: move.apply(@index),
    spared: @spared.map(heading => move.destination(heading)),
  }
}
