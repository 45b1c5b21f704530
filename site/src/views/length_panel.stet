// How long the index is against its allowance, and the cuts that would make it fit.
import icons { Icon }
import ../desk
import ../edits
import ../rules/cuts { Cut, never_cut }
import ../rules/draft { Allowance }
import ../rules/layout { arrange }
import ../rules/outline { Item }
import ../rules/style { Style }
import ../rules/typeset { count_lines }
import ./words { EntryWords, HeadingLink }

const most_cuts_shown = 100

// Drawing thousands of folded subheadings would take over a second.
const most_folds_shown = 500

pub view LengthPanel() {
  <div class="slips" tabindex="-1">
    <Gauge/>
    if desk.excess > 0 and desk.style.layout == :indented { <RunInOffer/> }
    if desk.excess > 0 { <Proposal/> }
    if not desk.draft.spared.is_empty() {
      <button class="link hint" on.click={edits.spare_none()}>
        "Reconsider {desk.draft.spared.size} that you kept"
      </button>
    }
  </div>
}

view Gauge() {
  allowance: Allowance? = desk.draft.allowance

  <div class="slip gauge" class.fault={desk.excess > 0}>
    <header>
      <p>
        <strong>{desk.line_count.with_commas()}</strong>
        " lines of {desk.style.column_width} characters"
      </p>
      <label>
        "Lines allowed"
        <input inputmode="numeric" value={allowance} on.change={edits.allow(value)}/>
      </label>
    </header>
    if allowance is some(allowed) {
      whole = F64(max(allowed, desk.line_count))
      <div class="bar" aria-hidden="true">
        <span style.width="{100.0 * F64(min(allowed, desk.line_count)) / whole}%"></span>
        <span class="over" style.width="{100.0 * F64(desk.excess) / whole}%"></span>
      </div>
      <p class="verdict">
        if desk.excess > 0 {
          "It runs {lines(desk.excess)} over."
        } else if allowed == desk.line_count {
          "It fits exactly."
        } else {
          "It fits, with {lines(allowed - desk.line_count)} to spare."
        }
      </p>
    } else {
      <p class="muted">
        "Say how many lines there's room for, and cuts will be proposed if it runs over."
      </p>
    }
  </div>
}

view RunInOffer() {
  live style = Style { ..desk.style, layout: :run_in }
  live line_count = count_lines(arrange(desk.items, @style).paragraphs, @style)

  if @line_count >= desk.line_count { return }
  <div class="slip offer">
    <p>"It would take {lines(@line_count)} run in."</p>
    <button class="small" on.click={desk.set_style(@style)}>"Switch to Run in"</button>
  </div>
}

view Proposal() {
  saved = desk.proposal.lines_saved
  shown = shown_count(desk.cuts)

  if desk.cuts.is_empty() {
    <p class="note">"There's no subheading that can safely be folded to save a line."</p>
  } else {
    <button class="primary" on.click={edits.cut(desk.cuts, saved)}>
      <Icon name={icons.scissors}/>"Fold all of these, and save {lines(saved)}"
    </button>
    if saved < desk.excess {
      <p class="note">"It will still be {lines(desk.excess - saved)} over."</p>
    }
  }
  for cut in desk.cuts.first_items(shown) key cut.parent.heading { <CutSlip cut={cut}/> }
  if desk.cuts.size > shown {
    <p class="note">"The other {desk.cuts.size - shown} are marked in the outline."</p>
  }
  <Protected/>
}

fn shown_count(cuts: [Cut]) -> Size {
  var fold_count = 0
  for at, cut in cuts {
    if at == most_cuts_shown or fold_count >= most_folds_shown { return at }
    fold_count += cut.folded.size
  }

  cuts.size
}

view CutSlip(cut: Cut) {
  <article class="slip cut">
    <header>
      <h3>"Saves {lines(cut.lines_saved)}"</h3>
      <button
        class="small"
        aria-label="Fold into {cut.parent.heading.title()}"
        on.click={edits.cut([cut], cut.lines_saved)}
      >
        "Fold"
      </button>
    </header>
    <p class="after"><EntryWords item={cut.parent}/></p>
    <ul>
      if cut.folded.size > most_folds_shown {
        for item in cut.folded row_height 28 { <Folded item={item}/> }
      } else {
        for item in cut.folded { <Folded item={item}/> }
      }
    </ul>
    if cut.leaves_long_string(desk.style) {
      <p class="hint warning">"This leaves a long string of page numbers."</p>
    }
  </article>
}

view Folded(item: Item) {
  <li>
    <del><EntryWords item={item}/></del>
    <button
      class="ghost small"
      aria-label="Keep {item.heading.title()}"
      on.click={edits.spare(item.heading)}
    >
      "Keep"
    </button>
  </li>
}

view Protected() {
  live targets = Set.of(never_cut(desk.index))
  live protected =
    desk.items.filter(item => item.heading.depth() > 0 and @targets.has(item.heading))

  if @protected.is_empty() { return }
  <div class="note protected">
    <h3><Icon name={icons.lock}/>" Never cut, since an entry points here, or may mean to"</h3>
    for item in @protected { <p><HeadingLink heading={item.heading}/></p> }
  </div>
}

fn lines(count: Int) -> Text { count.with_noun("line", "lines") }
