// Breaks up a string of page numbers, by handing some of them down to a subheading.
import ../desk
import ../edits
import ../rules/heading { Heading }
import ../rules/locators { in_printed_order }
import ../rules/name { Name, tidy_name }
import ../rules/pages { Pages, Range }
import ./titled_dialog { TitledDialog }
import ./words { Locators }

pub view DivideDialog(heading: Heading, on.close) {
  var chosen = Set<Range>()
  var name = ""
  live ranges = in_printed_order(desk.index.entries.get(heading)?.pages else Pages())
  live moving = Pages.of(@ranges.filter(range => @chosen.has(range)))

  fn divide() {
    edits.divide(heading, @moving, Name.parse(tidy_name(@name)))
    on.close()
  }

  <TitledDialog title="Divide “{heading.title()}”" on.close={on.close()}>
    <form class="entry-form" on.submit={divide()}>
      <p class="muted">"Pick the pages that belong together, and say what they're about."</p>
      <div class="page-choices" role="group" aria-label="Pages to move">
        for range in @ranges key range {
          <button
            type="button"
            class.primary={@chosen.has(range)}
            aria-pressed={@chosen.has(range)}
            on.click={if not @chosen.swap_remove(range) { @chosen.add(range) }}
          >
            <Locators pages={Pages.of([range])}/>
          </button>
        }
      </div>
      <label>"Subheading" <input value={edit @name} autocomplete="off"/></label>
      <button class="primary" disabled={@moving.is_empty() or @name.is_blank()}>
        "Move {@moving.count()}, and leave {@ranges.size - @moving.count()}"
      </button>
    </form>
  </TitledDialog>
}
