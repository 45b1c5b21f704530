// The page's state: the draft, the house style, and what follows from them.
import ./rules/heading { Heading }
import ./rules/outline { outline }
import ./rules/style { Style }
import ./rules/typeset { count_lines }
import ./sample { sample }

pub var draft = sample()
pub var style = Style {}
pub var selected: Heading? = none

pub live index = @draft.index
pub live items = outline(@index, @style)
pub live line_count = count_lines(@items, @style)

pub fn select(heading: Heading?) { @selected = heading }

pub fn set_style(chosen: Style) { @style = chosen }
