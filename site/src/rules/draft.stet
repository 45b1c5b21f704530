// All of the work on one book's index. Undo goes back to an earlier one of these.
import ./index { Index }
import ./moves { Move }
import ./queries { Query }
import ./reader { parse_index }

pub data Draft {
  index: Index,
  pasted: Text,
  standing: Set<Query> = Set(),  // The checker has seen these, and left them as they are.
}

pub fn Draft.new(pasted: Str) -> Draft { Draft { index: parse_index(pasted), pasted } }

pub fn Draft.after(self, move: Move) -> Draft { Draft { ..self, index: move.apply(@index) } }
