// The changes that a checker can make. Each one is a single step for Undo, and says what it did.
// No proof can read the desk, so what a change does to the index is left to a rule that has claims.
import widgets/toasts
import ./desk
import ./rules/cuts { Cut, make_cuts }
import ./rules/draft { Allowance, Draft }
import ./rules/heading { Heading }
import ./rules/hidden_pages { has_pages_in_name }
import ./rules/index { Entry }
import ./rules/moves { Move }
import ./rules/name { Name }
import ./rules/pages { Pages }
import ./rules/queries { Query }

// With no parent, it's a main heading. It may be there already.
pub fn add(parent: Heading?, name: Name, pages: Pages) {
  heading = Heading.under(parent, name.text)
  next = desk.draft.with_added(heading, Entry(name, pages))
  verb = if desk.index.has(heading) { "Added pages to" } else { "Added" }
  desk.commit(next, "{verb} {quoted(heading)}.")
  desk.select(heading)
}

pub fn add_pages(heading: Heading, pages: Pages) {
  add(heading.parent(), Name { text: heading.name() }, pages)
}

pub fn revise(heading: Heading, name: Name, pages: Pages) {
  next = desk.draft.revised(heading, name, pages)
  renamed = heading.renamed(name.text)
  if renamed == heading {
    part = if pages == desk.index.entries[heading].pages { "comma" } else { "pages" }
    return desk.commit(next, "Changed the {part} of {quoted(heading)}.")
  }

  commit_move(next, heading, renamed, "Renamed {quoted(heading)} to {quoted(renamed)}.")
}

// With no parent, it becomes a main heading.
pub fn nest(heading: Heading, parent: Heading?) {
  to = Heading.under(parent, heading.name())
  if to == heading {
    return toasts.show("The alphabet sets the order. Drop an entry onto another to nest it.")
  }

  place = if parent is some(above) { "under {quoted(above)}" } else { "a main heading" }
  commit_move(desk.draft.refiled(heading, to), heading, to, "“{heading.name()}” is now {place}.")
}

pub fn promote(heading: Heading) {
  if heading.parent() is some(parent) { nest(heading, parent.parent()) }
}

// Any subheadings of its own move up to take its place.
pub fn fold(heading: Heading) {
  if heading.parent() is some(parent) { merge(heading, parent) }
}

pub fn merge(heading: Heading, into: Heading, leaves_reference: Bool = false) {
  next = desk.draft.merged(heading, into, leaves_reference) catch _ {
    reason = "{quoted(heading)} may have pages in its name, so nothing was changed."
    return desk.refuse("{reason} Mend the name, or let its Odd pages query stand.")
  }

  verb = if heading.parent() == into { "Folded" } else { "Merged" }
  warning = if has_pages_in_name(heading, desk.index.is_long_book()) {
    " Any pages in its name weren't carried over."
  } else {
    ""
  }

  desk.commit(
    next,
    "{verb} {quoted(heading)} into {quoted(into)}.{followers(heading, into)}{warning}",
  )
  desk.select(into)
}

pub fn divide(heading: Heading, chosen: Pages, name: Name) {
  var next = copy desk.draft
  moves.divide(edit next.index, heading, chosen, name)
  desk.commit(next, "Moved pages down to {quoted(heading.child(name.text))}.")
  desk.select(heading)
}

pub fn delete(heading: Heading) {
  next = desk.draft.without(heading)
  broken = next.index.targets().count(target => target.is_within(heading))
  warning = if broken == 0 {
    ""
  } else {
    " {broken.with_noun("reference leads", "references lead")} nowhere now."
  }

  desk.commit(next, "Deleted {quoted(heading)}.{warning}")
  desk.select(none)
}

pub fn add_reference(source: Heading, target: Heading) {
  next = desk.draft.with_added(source, Entry { targets: [target] })
  desk.commit(next, "{quoted(source)} now refers to {quoted(target)}.")
}

pub fn remove_reference(source: Heading, target: Heading) {
  next = desk.draft.repointed(source, target, [])
  desk.commit(next, "{quoted(source)} no longer refers to {quoted(target)}.")
}

pub fn repoint(source: Heading, target: Heading, better: [Heading]) {
  next = desk.draft.repointed(source, target, better)
  desk.commit(next, "{quoted(source)} now refers to {better.map(quoted).join(" and ")}.")
  desk.select(source)
}

pub fn let_stand(query: Query) {
  var next = copy desk.draft
  next.standing.add(query)
  desk.commit(next, "Let it stand.")
}

pub fn reopen_queries() {
  desk.commit(Draft { ..desk.draft, standing: Set() }, "Reopened.")
}

pub fn allow(allowance: Allowance?) {
  desk.commit(Draft { ..desk.draft, allowance }, "Changed the lines allowed.")
}

pub fn cut(chosen: [Cut], lines_saved: Int) {
  folded = chosen.sum(it => it.folded.size).with_noun("subheading", "subheadings")
  saved = lines_saved.with_noun("line", "lines")
  desk.commit(
    Draft { ..desk.draft, index: make_cuts(desk.index, chosen) },
    "Folded {folded}, and saved {saved}.",
  )
}

pub fn spare(heading: Heading) {
  desk.commit(
    Draft { ..desk.draft, spared: desk.draft.spared + [heading] },
    "Keeping {quoted(heading)}.",
  )
}

pub fn spare_none() {
  desk.commit(Draft { ..desk.draft, spared: [] }, "Those may be proposed again.")
}

// A heading that lands on another is merged with it, and the notice then says that instead.
fn commit_move(next: Draft, from: Heading, to: Heading, notice: Str) {
  done = if desk.index.has(to) { "Merged {quoted(from)} into {quoted(to)}." } else { notice }
  desk.commit(next, "{done}{followers(from, to)}")
  desk.select(to)
}

fn followers(from: Heading, to: Heading) -> Text {
  count = Move.refile(desk.index, from, to).count_redirected(desk.index)
  if count == 0 { "" } else { " {count.with_noun("reference", "references")} followed." }
}

fn quoted(heading: Heading) -> Text { "“{heading.title()}”" }
