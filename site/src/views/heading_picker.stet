// A dialog for choosing a heading by typing part of it.
import text_search
import widgets/combobox { Combobox }
import ../desk
import ../rules/emphasis { without_emphasis }
import ../rules/heading { Heading }
import ./titled_dialog { TitledDialog }
import ./words { Words }

const most_options = 80

// The headings that pass a test, in the order of the index.
pub fn headings_where(is_offered: fn(Heading) -> Bool) -> List<Heading> {
  desk.items.map(item => item.heading).filter(heading => is_offered(heading))
}

pub view HeadingPicker(
  title: Str,
  choices: [Heading],
  on.pick: Heading,
  on.close,
  children: view(),
) {
  var typed = ""
  live options = best_matches(choices, @typed.trim())

  <TitledDialog title={title} on.close={on.close()}>
    <div class="picker">
      children()
      <Combobox
        aria-label="Find a heading"
        placeholder="Type to find a heading"
        autofocus
        mode={:always_open}
        text={@typed}
        options={@options}
        on.input={@typed = value}
        on.pick={
          on.pick(value)
          on.close()
        }
      >
        view row(heading) { <span><Words text={heading.title()}/></span> }
      </Combobox>
    </div>
  </TitledDialog>
}

// Headings that begin with the text come first, so that Enter picks the one that was typed in full.
fn best_matches(choices: [Heading], typed: Str) -> List<Heading> {
  wanted = text_search.fold(typed)
  var matches =
    choices.map(heading => (text_search.fold(without_emphasis(heading.title())), heading))
  matches.retain(((title, _)) => title.contains(wanted))
  matches.sort_by(((title, _)) => (title != wanted, not title.starts_with(wanted)))
  matches.first_items(most_options).map(((_, heading)) => heading)
}
