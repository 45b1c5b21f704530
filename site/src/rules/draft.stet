// All of the work on one book's index. Undo goes back to an earlier one of these.
import ./index { Index }
import ./moves { Move }
import ./reader { parse_index }

pub data Draft { index: Index, pasted: Text }

pub fn Draft.new(pasted: Str) -> Draft { Draft { index: parse_index(pasted), pasted } }

pub fn Draft.after(self, move: Move) -> Draft { Draft { ..self, index: move.apply(@index) } }
