// The index as a tree of entries.
import extra/tree_view
import extra/tree_view/movable { Movable }
import extra/viewers/trees
import ../desk
import ../edits
import ../rules/emphasis { without_emphasis }
import ../rules/heading { Heading }
import ../rules/outline { Item }
import ../rules/queries { Kind, Query }
import ./page_strip { PageStrip, StripScale }
import ./words { EntryWords }

// No name has a line break in it.
fn id_of(heading: Heading) -> Text { heading.names.join("\n") }

fn heading_of(id: Str) -> Heading {
  Heading { names: id.split('\n').list().map(name => Text(name)) }
}

// The most serious kind of query about each entry, since those are listed first.
fn flags_by_id(queries: [Query]) -> Map<Text, Kind> {
  var flags = Map<Text, Kind>()
  for query in reverse queries {
    for heading in query.headings() { flags[id_of(heading)] = query.kind() }
  }

  flags
}

pub view OutlineTree(items: [Item]) {
  live by_id = Map.of(items, item => (id_of(item.heading), item))
  live flags = flags_by_id(desk.queries)
  live proposed = Set.of(desk.cuts.flat_map(cut => cut.folded.map(item => id_of(item.heading))))
  live content = trees.from_records(
    items,
    item => trees.Item {
      id: id_of(item.heading),
      label: without_emphasis(item.heading.name()),
      starts_open: true,
    },
    item => item.heading.parent().map(parent => id_of(parent)),
  )
  live tree = tree_view.tree(
    @content,
    selected: desk.selected.map(heading => id_of(heading)),
    selects_branches: true,
    on.select: desk.select(heading_of(value)),
  )

  <StripScale/>
  <Movable
    tree={@tree}
    label="Entries"
    class="entries"
    into_leaves
    on.move={edits.nest(heading_of(value.id), value.parent.map(id => heading_of(id)))}
  >
    view text(row) {
      if @by_id.get(row.id) is some(item) {
        <EntryRow item={item} flag={@flags.get(row.id)} is_proposed={@proposed.has(row.id)}/>
      }
    }
  </Movable>
}

view EntryRow(item: Item, flag: Kind?, is_proposed: Bool) {
  <EntryWords item={item}/>
  match desk.concern {
    :queries => if flag is some(kind) {
      <span class="flag" class.fault={kind.is_fault}>{kind.label}</span>
    }
    :length => if is_proposed { <span class="flag cut">"To fold"</span> }
  }
  <PageStrip pages={item.pages}/>
}
