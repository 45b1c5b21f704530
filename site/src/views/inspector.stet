// The selected entry, and all that can be done to it.
import icons { Icon }
import ../desk
import ../edits
import ../rules/heading { Heading }
import ../rules/outline { Item }
import ./add_dialog { AddDialog }
import ./divide_dialog { DivideDialog }
import ./entry_form { EntryForm }
import ./heading_picker { HeadingPicker, headings_where }
import ./references { References }
import ./words { Words }

pub view Inspector() {
  <aside
    class="inspector"
    class.idle={desk.current is none}
    aria-label="Selected entry"
    tabindex="-1"
  >
    if desk.current is some(item) {
      <EntryCard key={item.heading} item={item}/>
    } else {
      <Welcome/>
    }
  </aside>
}

view Welcome() {
  <div class="welcome">
    <h2>"Pick an entry"</h2>
    <p>
      "Then rename it, nest it, merge it or promote it. You can also drag one entry onto another to nest it there."
    </p>
    <ul>
      <li>
        <Icon name={icons.arrow_down_a_z}/>
        "Headings fall into order, and overlapping ranges are joined."
      </li>
      <li>
        <Icon name={icons.image}/>"Merging and folding keep every page and illustration mark."
      </li>
      <li><Icon name={icons.signpost}/>"Cross-references follow a heading wherever it goes."</li>
      <li>
        <Icon name={icons.pencil_line}/>
        <span>"If a query is no fault, mark it "<i>"stet"</i>" to let it stand."</span>
      </li>
    </ul>
  </div>
}

type Question = nest | merge | divide | add_subheading

view EntryCard(item: Item) {
  var question: Question? = none
  live heading = item.heading

  <div class="index-card">
    <header>
      <h2><Words text={@heading.title()}/></h2>
      <button
        class="ghost icon small end"
        aria-label="Delete"
        data-tip="Delete, with its pages and subheadings"
        on.click={edits.delete(@heading)}
      >
        <Icon name={icons.trash_2}/>
      </button>
      <button class="ghost icon small" aria-label="Close entry" on.click={desk.select(none)}>
        <Icon name={icons.x}/>
      </button>
    </header>
    <EntryForm
      key={(copy item.pages, item.name())}
      parent={@heading.parent()}
      name={item.name()}
      pages={item.pages}
      button="Save"
      on.save={edits.revise(@heading, value.name, value.pages)}
    />
    <div class="actions">
      <button on.click={@question = :nest}>
        <Icon name={icons.corner_down_right}/>"Nest under…"
      </button>
      <button on.click={@question = :merge}><Icon name={icons.merge}/>"Merge into…"</button>
      <button disabled={@heading.depth() == 0} on.click={edits.promote(@heading)}>
        <Icon name={icons.corner_left_up}/>"Promote"
      </button>
      <button disabled={@heading.depth() == 0} on.click={edits.fold(@heading)}>
        <Icon name={icons.fold_vertical}/>"Fold into parent"
      </button>
      <button on.click={@question = :add_subheading}><Icon name={icons.plus}/>"Subheading…"</button>
      <button disabled={item.pages.is_empty()} on.click={@question = :divide}>
        <Icon name={icons.split}/>"Divide pages…"
      </button>
    </div>
    <References item={item}/>
  </div>
  match @question {
    some(:nest) => <NestDialog heading={@heading} on.close={@question = none}/>
    some(:merge) => <MergeDialog heading={@heading} on.close={@question = none}/>
    some(:divide) => <DivideDialog heading={@heading} on.close={@question = none}/>
    some(:add_subheading) => <AddDialog parent={@heading} on.close={@question = none}/>
    none => {}
  }
}

view NestDialog(heading: Heading, on.close) {
  <HeadingPicker
    title="Nest “{heading.title()}” under…"
    choices={headings_where(other => not other.is_within(heading) and other != heading.parent())}
    on.pick={edits.nest(heading, value)}
    on.close={on.close()}
  />
}

view MergeDialog(heading: Heading, on.close) {
  var leaves_reference = false

  <HeadingPicker
    title="Merge “{heading.title()}” into…"
    choices={headings_where(other => not other.is_within(heading))}
    on.pick={edits.merge(heading, value, leaves_reference: @leaves_reference)}
    on.close={on.close()}
  >
    <label>
      <input type="checkbox" checked={edit @leaves_reference}/>"Leave a See reference behind"
    </label>
  </HeadingPicker>
}
