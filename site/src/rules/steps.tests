// Chooses what a checker might do next to an entry, and does it to the model.
import random { Rng }
import ./books { pick }
import ./model { Model, Names }

// `to` is where the entry should end up.
pub type Step =
  | rename(to: Names)
  | nest(to: Names)
  | promote(to: Names)
  | fold(to: Names)
  | merge(to: Names, leaves_reference: Bool)
  | divide(name: Text)
  | delete
  | refer(target: Names)
  | stop_referring(target: Names)

// A book is likely to have some of these already, so that headings collide.
const new_names: List<Text> = ["lamps", "oil for", "1860", "Zoë, St."]

// Returns an entry, and a step that its card offers.
pub fn choose_step(model: Model, edit rng: Rng) -> (Names, Step)? {
  // The lines that show the book's habits are left alone, so that an export can be read back.
  headings = model.headings.keys().filter(names => not names[0].ends_with("zinc"))
  (at, other) = (try rng.choice(headings), try rng.choice(headings))
  (parent, name) = (at[..at.size - 1], at[at.size - 1])
  new_name = pick(edit rng, new_names)

  var steps: List<Step> = [:delete]
  if new_name != name { steps.push(:rename(parent + [new_name])) }
  if other != at { steps.push(:refer(other)) }
  if not other.starts_with(at) {
    steps.push(:merge(other, rng.chance(0.5)))
    if other != parent { steps.push(:nest(other + [name])) }
  }

  if at.size > 1 {
    steps.extend([:fold(parent), :promote(at[..at.size - 2] + [name])])
  }

  if model.citations.any(((names, page)) => names == at and is_handed_down(page)) {
    steps.push(:divide(new_name))
  }

  for (source, target) in model.references {
    if source == at { steps.push(:stop_referring(target)) }
  }

  (at, pick(edit rng, steps))
}

// Dividing takes the locators that have a letter, such as "xii", "45f" and "plate 2".
pub fn is_handed_down(locator: Str) -> Bool { locator.bytes.any(byte => byte is 'a'..='z') }

pub fn take_step(edit model: Model, at: Names, step: Step) {
  match step {
    :rename(to) | :nest(to) | :promote(to) | :fold(to) | :merge(to, false) =>
      model = model.moved(at, to)
    :merge(to, true) => {
      model = model.moved(at, to)
      model.add_heading(at)
      model.references.add((at, to))
    }
    :divide(name) => {
      model.add_heading(at + [name])
      model.citations = Set.of(model.citations.keys().map(((names, page)) => {
        (if names == at and is_handed_down(page) { at + [name] } else { copy names }, copy page)
      }))
    }
    :delete => {
      model.headings.retain(names => not names.starts_with(at))
      model.citations.retain(((names, _)) => not names.starts_with(at))
      model.references.retain(((source, _)) => not source.starts_with(at))
      model.out_of_order.retain(names => not names.starts_with(at))
    }
    :refer(target) => model.references.add((at, target))
    :stop_referring(target) => model.references.retain(ends => ends != (at, target))
  }
}
