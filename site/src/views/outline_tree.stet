// The index as a tree of entries.
import extra/tree_view
import extra/viewers/trees
import ../desk
import ../rules/heading { Heading }
import ../rules/locators { write_pages }
import ../rules/outline { Item }
import ./words { Words }

// No name has a line break in it.
fn id_of(heading: Heading) -> Text { heading.names.join("\n") }

fn heading_of(id: Str) -> Heading {
  Heading { names: id.split('\n').list().map(name => Text(name)) }
}

pub view OutlineTree() {
  live by_id = Map.of(desk.items, item => (id_of(item.heading), item))
  live content = trees.from_records(
    desk.items,
    item => trees.Item {
      id: id_of(item.heading),
      label: item.heading.name().replace("*", ""),
      starts_open: true,
    },
    item => item.heading.parent().map(parent => id_of(parent)),
  )
  live tree = tree_view.tree(
    @content,
    selected: desk.selected.map(heading => id_of(heading)),
    selects_branches: true,
    on.select: desk.select(heading_of(value)),
  )

  <tree_view.Rows tree={@tree} label="Entries" class="entries">
    view row(it) {
      <tree_view.TreeRow tree={@tree} row={it}>
        if @by_id.get(it.id) is some(item) { <EntryWords item={item}/> }
      </tree_view.TreeRow>
    }
  </tree_view.Rows>
}

view EntryWords(item: Item) {
  <span class="entry">
    <span class="name" class.main={item.heading.depth() == 0}>
      <Words text={item.heading.name()}/>
    </span>
    if not item.pages.is_empty() {
      <span class="locators">", "<Words text={write_pages(item.pages, desk.style.elision)}/></span>
    }
    if not item.targets.is_empty() {
      "{item.stop()} "<i>{item.see()}</i>" "
      <span class="targets">
        <Words text={item.targets.map(target => target.title()).join("; ")}/>
      </span>
    }
  </span>
}
