// The page's state: the draft, the house style, and what follows from them.
import storage
import extra/undo
import widgets/toasts
import ./rules/coverage { last_page }
import ./rules/cuts { propose }
import ./rules/draft { Draft }
import ./rules/emphasis { without_emphasis }
import ./rules/general { general_as_pasted }
import ./rules/heading { Heading }
import ./rules/layout { arrange }
import ./rules/outline { outline }
import ./rules/queries { find_queries }
import ./rules/reader { parse_index }
import ./rules/style { Style }
import ./rules/survey { Survey }
import ./rules/typeset { count_lines }
import ./sample { sample, sample_text }

// What the margin is showing.
pub type Concern = queries | length

data Step { draft: Draft, selected: Heading? }

live saved_draft = storage.slot("draft", sample(), on.outside_change: forget_history())
live saved_style = storage.slot("style", Style {})
pub live draft = @saved_draft.value
pub live style = @saved_style.value
pub live is_unreadable = @saved_draft.is_unreadable
pub live is_sample = @draft.pasted == sample_text

pub var selected: Heading? = none
pub var concern = Concern.queries
pub var history = undo.History<Step>.new(max_steps: 200)

pub live index = @draft.index
pub live items = outline(@index, @style)
pub live current = @items.first_where(item => item.heading == @selected)
pub live book_length = last_page(@items)
pub live arrangement = arrange(@items, @style)
pub live paragraphs = @arrangement.paragraphs
pub live line_count = count_lines(@paragraphs, @style)

pub live pasted = @draft.pasted
live separator = @draft.separator
pub live original = parse_index(@pasted, separator: @separator)
pub live general = general_as_pasted(@original)

live all_queries = find_queries(Survey(@index), @items, @style, general: @general)
pub live queries = @all_queries.filter(query => not @draft.standing.has(query))
pub live standing_count = @all_queries.size - @queries.size

pub live excess = max(@line_count - (@draft.allowance else @line_count), 0)
pub live proposal = propose(@index, @items, @arrangement, @style, @excess, @draft.spared)
pub live cuts = @proposal.cuts

pub fn attend_to(chosen: Concern) { @concern = chosen }

pub fn select(take heading: Heading?) { @selected = heading }

pub fn set_style(chosen: Style) { @saved_style.set(chosen) }

// Every change to the draft comes through here, so that each can be undone.
pub fn commit(next: Draft, notice: Str) {
  if next == @draft { return }
  @history.record(Step { draft: @draft, selected: @selected })
  @saved_draft.set(next)
  refuse.stop()
  announce(notice)
}

// Only the latest notice shows, since its button can only undo the latest change.
action announce(notice: Text) {
  restart if running

  if await toasts.show_with_button(without_emphasis(notice), "Undo that", duration: 6s) {
    travel(:back)
  }
}

// Says which query is in the way of a change. A second try replaces the notice, so they don't pile
// up over the card.
pub action refuse(reason: Text) {
  restart if running

  if await toasts.show_with_button(without_emphasis(reason), "Show queries", kind: :warning) {
    attend_to(:queries)
  }
}

pub type Direction = back | forward

pub fn go(direction: Direction) {
  announce.stop()
  travel(direction)
}

fn travel(direction: Direction) {
  var step = Step { draft: @draft, selected: @selected }
  match direction {
    :back => @history.undo(edit step)
    :forward => @history.redo(edit step)
  }

  @saved_draft.set(step.draft)
  select(step.selected)
}

// After another tab has changed the draft, undoing here would erase that tab's work.
fn forget_history() {
  announce.stop()
  @history.clear()
}
