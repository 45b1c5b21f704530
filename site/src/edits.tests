// No claim says that a button passes the right headings to the right rule. So this presses them,
// and compares what's saved with a plain model.
import json
import random
import test_tabs { BrowserTab, css, role }
import ./helpers { choose, open_with }
import ./rules/books { make_up_book }
import ./rules/index { Index }
import ./rules/model { Names }
import ./rules/outline { outline }
import ./rules/steps { Step, choose_step, is_handed_down, take_step }
import ./rules/style { Style }

fn saved_index(tab: BrowserTab) -> Index {
  json.decode<Draft>(tab.stored(:local, "draft") else "").index
}

fn shown(names: Names) -> Text {
  names.map(name => Text(name.trim_chars(ascii_set("*")))).join(": ")
}

fn open_card(tab: BrowserTab, at: Names) {
  row = outline(saved_index(tab), Style {}).find_where(item => item.heading.names == at)
    else panic("The entry is missing.")
  tab.click(css(".entries :nth-child({row + 1} of [role=treeitem]) .name"))
  expect tab.texts(css(".index-card h2")) == [shown(at)]
}

fn press_buttons(tab: BrowserTab, step: Step) {
  match step {
    :rename(to) => {
      tab.type("Heading", to[to.size - 1])
      tab.click("Save")
    }
    :nest(to) => {
      tab.click("Nest under…")
      choose(tab, shown(to[..to.size - 1]))
    }
    :promote(_) => tab.click("Promote")
    :fold(_) => tab.click("Fold into parent")
    :merge(to, leaves_reference) => {
      tab.click("Merge into…")
      if leaves_reference { tab.click("Leave a See reference behind") }
      choose(tab, shown(to))
    }
    :divide(name) => {
      tab.click("Divide pages…")
      for at, locator in tab.texts(css(".page-choices button")) {
        if is_handed_down(locator) { tab.click(css(".page-choices button:nth-child({at + 1})")) }
      }

      tab.type("Subheading", name)
      tab.press_in("Subheading", "enter")
    }
    :delete => tab.click("Delete")
    :refer(target) => {
      tab.click("Add a cross-reference…")
      choose(tab, shown(target))
    }
    :stop_referring(target) => tab.click("Remove the reference to {target.join(": ")}")
  }
}

test "the buttons on an entry's card agree with the model, and can be undone" with test_tabs {
  set_time_limit(300s)
  seed: u64 = each(1, 2)  // Between them, these take every kind of step.
  var (text, model) = make_up_book(seed)
  var rng = random.new(seed)
  tab = open_with(text)
  tab.resize(1400, 2400)
  for _ in 0..20 {
    (at, step) = choose_step(model, edit rng) else break
    before = copy model
    open_card(tab, at)
    press_buttons(tab, step)
    take_step(edit model, at, step)
    expect model.differences(saved_index(tab)) == []

    if model == before { continue }
    tab.click("Undo")
    expect before.differences(saved_index(tab)) == []
    tab.click("Redo")
  }
}

test "a card changes no page unless its pages were typed in" with test_tabs {
  set_time_limit(120s)

  // Once they're sorted, each of these would be read in another way.
  lines = ["a, 13, 12nn3", "b, 49], 47, [45", "c, 49_, 47, _45"]
  tab = open_with(lines.join("|"))
  for heading, entry in saved_index(tab).entries {
    open_card(tab, heading.names)
    expect tab.is_disabled("Save")
    press_buttons(tab, :rename(["new {heading.name()}"]))
    expect saved_index(tab).entries.get(Heading.main("new {heading.name()}")) == entry
  }
}
