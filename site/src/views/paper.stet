// The sheet in the middle of the desk, which shows the index in one of three ways.
import icons { Icon }
import widgets/tabs { Panel, Tabs }
import ../desk
import ../rules/alphabet { Alphabet }
import ../rules/search { search }
import ../rules/style { Style }
import ./add_dialog { AddDialog }
import ./changes { Changes }
import ./galley { Galley }
import ./outline_tree { OutlineTree }
import ./page_strip { StripLegend }

table Sheet | label: Str {
  outline   | "Outline"
  galley    | "Proof"
  changes   | "Changes"
}

pub view Paper() {
  var sheet = Sheet.outline

  <section class="paper" aria-label="Index">
    <Tabs
      id="sheets"
      aria-label="Views"
      items={Sheet.all}
      selected={@sheet}
      on.select={@sheet = value}
    >
      view label(choice) { "{choice.label}" }
    </Tabs>
    if desk.is_unreadable {
      <p class="banner danger" role="alert">
        "The index that was saved in this browser couldn't be read, so here is the sample."
      </p>
    } else if desk.is_sample {
      <p class="banner">
        "This is a sample, from a book about lighthouses. Try mending it, or paste your own."
      </p>
    }
    <Panel id="sheets">
      match @sheet {
        :outline => <Outline/>
        :galley => <Galley/>
        :changes => <Changes/>
      }
    </Panel>
    <footer>
      <span>
        "{desk.items.size.with_noun("entry", "entries")} · "
        {desk.line_count.with_noun("line", "lines")}
      </span>
      if @sheet == :outline { <StripLegend/> }
    </footer>
  </section>
}

view Outline() {
  var is_adding = false
  var typed = ""
  live found = if @typed.is_blank() {
    desk.items
  } else {
    search(desk.items, @typed, desk.selected)
  }

  <div class="tools">
    <input type="search" aria-label="Search" placeholder="Find a word or page" value={edit @typed}/>
    <div class="segmented" role="group" aria-label="Alphabetical order">
      for alphabet in Alphabet.all {
        <button
          aria-pressed={desk.style.alphabet == alphabet}
          data-tip={alphabet.example}
          on.click={desk.set_style(Style { ..desk.style, alphabet })}
        >
          {alphabet.label}
        </button>
      }
    </div>
    <button class="ghost end" on.click={@is_adding = true}>
      <Icon name={icons.plus}/>"Heading…"
    </button>
    if @is_adding { <AddDialog parent={none} on.close={@is_adding = false}/> }
  </div>
  if desk.items.is_empty() {
    <p class="all-clear">"The index is empty. Paste one in, or add a heading."</p>
  } else if @found.is_empty() {
    <p class="all-clear">"No entry matches that."</p>
  } else {
    // Starting over opens every branch, so that none can hide a match.
    <OutlineTree key={@typed} items={@found}/>
  }
}
