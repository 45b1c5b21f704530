// Chooses which folds to make, and keeps count of the lines that they save.
import ./heading { Heading }
import ./outline { Item }
import ./style { Style }
import ./trial { Trial }

// The search reads about this many subheadings again, and guesses at the rest until it has chosen.
const reading_budget = 4000

// A fold may save nothing until the next one fills the line that it began. So each parent has a
// trial that keeps growing, which is only chosen when it does better than before.
type Family { start: Trial, latest: Trial, chosen: Trial, emptied_branches: Int = 0 }

// `saved` is what the chosen trials save together. Run in, that may not be the sum of what they
// save alone, since emptying a heading's branches lets it be run in too.
pub type Plan { families: Map<Heading, Family>, pub readonly saved: Int = 0 }

// Folds the candidates in their order, until `excess` lines are saved or there are no more.
pub fn Plan.new(items: [Item], candidates: [Item], style: Style, excess: Int) -> Plan {
  var plan = Plan { families: find_families(items, candidates, style) }
  plan.search(candidates, style, excess)
  plan.confirm(style)
  plan.leave_out_needless()
  plan
}

// The folds that were chosen for this parent.
pub fn Plan.chosen(self, parent: Heading) -> read Trial? {
  family = try @families.get(parent)
  if family.chosen.folded.is_empty() { none } else { family.chosen }
}

pub fn Plan.saved_alone(self, trial: Trial) -> Int {
  heading = trial.parent.heading
  own = @families[heading].start.line_count() - trial.line_count()
  if trial.is_emptied() and heading.parent() is some(above) {
    start = @families[above].start
    own + start.line_count() - start.line_count(emptied_branches: 1)
  } else {
    own
  }
}

fn find_families(items: [Item], candidates: [Item], style: Style) -> Map<Heading, Family> {
  subheadings = items.group_by(item => item.heading.parent())
  foldable = Set.of(candidates.map(item => item.heading))
  var families = Map<Heading, Family>()
  for parent in items {
    below = subheadings.get(copy parent.heading) else continue
    var emptied = List<Item>(), may_run_in = style.layout == :run_in
    for subheading in below {
      var item = subheading
      for deeper in subheadings.get(copy item.heading) else [] {
        may_run_in = may_run_in and foldable.has(deeper.heading)
        if may_run_in { item = item.with_folded(deeper) }
      }

      emptied.push(item)
    }

    start = Trial(parent, emptied, below.count(it => it.subheading_count > 0), may_run_in, style)
    families[parent.heading] = Family { start, latest: start, chosen: start }
  }

  families
}

fn Plan.search(edit self, candidates: [Item], style: Style, excess: Int) {
  var waiting: List<Item> = candidates
  for allows_long_strings in [false, true] {
    for candidate in replace(edit waiting, []) {
      if @saved >= excess { return }
      parent = candidate.heading.parent() else continue
      Family { latest, chosen, .. } = copy @families[parent]
      if not allows_long_strings
          and latest.parent.with_folded(candidate).pages.count() > style.longest_string {
        waiting.push(candidate)
        continue
      }

      // A fold that gets its paragraph misread, and so lengthens it, would spoil all that follow.
      trial = latest.and_fold(candidate, reading_budget / candidates.size, style)
      if trial.is_misread and not latest.is_misread and trial.line_count() > latest.line_count() {
        continue
      }

      if @saved_alone(trial) > @saved_alone(chosen) { @choose(trial) }
      @families[parent].latest = trial
    }
  }
}

fn Plan.choose(edit self, trial: Trial) {
  heading = trial.parent.heading
  Family { chosen, emptied_branches, .. } = copy @families[heading]
  @saved += chosen.line_count(emptied_branches: emptied_branches)
    - trial.line_count(emptied_branches: emptied_branches)
  @families[heading].chosen = trial
  if trial.is_emptied() == chosen.is_emptied() { return }

  edit above = @families[heading.parent() else return]
  before = above.chosen.line_count(emptied_branches: above.emptied_branches)
  above.emptied_branches += if trial.is_emptied() { 1 } else { -1 }
  @saved += before - above.chosen.line_count(emptied_branches: above.emptied_branches)
}

fn Plan.confirm(edit self, style: Style) {
  for heading in @families.keys() {
    trial = @families[heading].chosen.confirmed(style)
    @choose(if @saved_alone(trial) > 0 { trial } else { copy @families[heading].start })
  }
}

// Leaving one out may make another needless, so this goes on until none is.
fn Plan.leave_out_needless(edit self) {
  var is_done = false
  while not is_done {
    is_done = true
    for heading in @families.keys() {
      Family { start, chosen, .. } = copy @families[heading]
      if chosen.folded.is_empty() { continue }
      with_it = @saved
      @choose(start)
      if @saved < with_it { @choose(chosen) } else { is_done = false }
    }
  }
}
