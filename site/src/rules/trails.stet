// Follows a cross-reference as a reader would, to see where it leads.
import ./heading { Heading }
import ./survey { Survey }

pub type Trail =
  | sound                         // It leads straight to some pages.
  | missing                       // There's no such heading.
  | circle(stops: List<Heading>)  // It leads back to its source, which is the first stop.
  | dead_end                      // It never reaches a page.
  | detour(ends: List<Heading>)   // It only reaches pages by way of another reference.

// Two headings that both have pages may refer to each other, since neither trip is wasted.
pub fn follow(survey: Survey, source: Heading, target: Heading) -> Trail {
  claim (result is :missing) == not survey.index.has(target)

  if not survey.index.has(target) { return :missing }
  if target == source { return :circle([source]) }
  if has_pages(survey, target) { return :sound }

  came_from = explore(survey, target)
  if came_from.has(source) { return :circle(retrace(came_from, source)) }
  ends = came_from.keys().filter(heading => has_pages(survey, heading))
  if ends.is_empty() { :dead_end } else { :detour(ends) }
}

fn has_pages(survey: Survey, heading: Heading) -> Bool {
  not survey.pages_within(heading).is_empty()
}

// Returns each heading that a reader could get to before finding a page, and the one before it.
fn explore(survey: Survey, start: Heading) -> Map<Heading, Heading?> {
  var came_from = Map<Heading, Heading?>(), visited = 0
  came_from[start] = none
  while visited < came_from.size {
    here = copy came_from.key_at(visited)
    visited += 1
    if has_pages(survey, here) { continue }
    for next in survey.index.entries[here].targets + survey.below(here) {
      if survey.index.has(next) and not came_from.has(next) { came_from[next] = here }
    }
  }

  came_from
}

fn retrace(came_from: Map<Heading, Heading?>, source: Heading) -> List<Heading> {
  var stops: List<Heading> = [source]
  while came_from[stops[stops.size - 1]] is some(previous) { stops.push(previous) }
  stops[1..].reverse()
  stops
}
