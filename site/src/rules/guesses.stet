// What a reference that leads nowhere may have been meant for.
import unicode
import ./heading { Heading }
import ./index { Index }
import ./outline { Item }

// Guesses which heading a reference was meant for: one that's spelled nearly the same, or has the
// same name in another place, or else the parent of a subheading that's missing.
pub fn guess_target(items: [Item], source: Heading, target: Heading) -> Heading? {
  Spelling { title, name, parent } = Spelling(target)
  others = items.map(item => item.heading).filter(heading => heading != source)
  others.first_where(it => is_slip(unicode.lower(it.title()), title))
    else others.first_where(it => unicode.lower(it.name()) == name)
    else others.first_where(it => it == parent)
}

data Spelling { title: Text, name: Text, parent: Heading? }

fn Spelling.new(heading: Heading) -> Spelling {
  Spelling {
    title: unicode.lower(heading.title()),
    name: unicode.lower(heading.name()),
    parent: heading.parent(),
  }
}

// Each subheading that could be a guess. "See under lamps" gives no more than "lamps: oil" for
// "lamps: oil for", so those count too.
pub fn possible_targets(index: Index) -> List<Heading> {
  missing = Set.of(index.targets()).keys().filter(it => not index.has(it)).map(it => Spelling(it))
  names = Set.of(missing.map(it => it.name))
  parents = Set.of(missing.filter_map(it => it.parent))
  by_parent = missing.group_by(it => it.parent)
  index.entries.keys().filter(heading => {
    if heading.depth() == 0 { return false }
    Spelling { title, name, parent } = Spelling(heading)
    names.has(name)
      or parents.has(heading)
      or (by_parent.get(parent) is some(siblings)
        and siblings.any(it => name.contains(it.name) or it.name.contains(name)))
      or missing.any(it => is_slip(title, it.title))
  })
}

// Whether two spellings agree but for a couple of letters in one place.
fn is_slip(first: Str, second: Str) -> Bool {
  if (first.size - second.size).abs() > 2 { return false }
  start = first.common_prefix(second).size
  shared = start + first[start..].common_suffix(second[start..]).size
  shared >= 3 and max(first.size, second.size) - shared <= 2
}
