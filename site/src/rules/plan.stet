// Chooses which folds to make, and keeps count of the lines that they save.
import ./heading { Heading }
import ./layout { Arrangement }
import ./outline { Item }
import ./style { Style }
import ./trial { Tally, Trial }

// Reading and counting a long paragraph after each of its folds would take too long. So this many
// subheadings to read, and locators to count, are shared out among the candidates.
const reading_budget = 2000
const counting_budget = 100_000

// A heading's last few folds are always counted, so that one which saves nothing is left out.
const last_folds = 4

// A fold may save nothing until the next one fills the line that it began. So each parent has a
// trial that keeps growing, which is only chosen when it does better than before.
type Family {
  trial: Trial,
  start: Tally,
  latest: Tally,
  chosen: Tally,
  branch_count: Int,         // This leaves out the branches that the chosen cuts empty.
  uncounted_lines: Int = 0,  // The subheadings that were folded since `latest` took these.
}

pub type Plan {
  candidate_count: Int,
  misread: Set<Heading>,  // These are misread before any cut.
  families: List<Family> = [],
  places: Map<Heading, Size> = Map(),  // This says where each parent's family is.
  uncounted_lines: Int = 0,

  // This is what the chosen cuts save together. Run in, it may not be the sum of what they save
  // alone, since emptying a heading's branches lets it be run in too.
  pub readonly saved: Int = 0,
}

// `folded` has places among the candidates.
pub data Choice { parent: Item, folded: List<Size>, saved_alone: Int }

// Folds the candidates in their order, until `excess` lines are saved or there are no more.
pub fn Plan.new(
  items: [Item],
  candidates: [Item],
  arrangement: Arrangement,
  style: Style,
  excess: Int,
) -> Plan {
  misread = Set.of(arrangement.misread.map(paragraph => paragraph.item.heading))
  var plan = Plan { candidate_count: candidates.size, misread }
  plan.search(items, candidates, style, excess)
  plan.confirm()
  plan.leave_out_needless()
  plan
}

pub fn Plan.choice(self, parent: Heading) -> Choice? {
  at = try @places.get(parent)
  Family { trial, chosen, .. } = @families[at]
  saved_alone = @saved_alone(at, chosen)
  if saved_alone <= 0 { return none }
  Choice { parent: trial.parent, folded: trial.folded(), saved_alone }
}

fn Plan.search(edit self, items: [Item], candidates: [Item], style: Style, excess: Int) {
  var rows = Map<Heading, Size>()
  for row, item in items {
    if item.subheading_count > 0 { rows[item.heading] = row }
  }

  foldable = Set.of(candidates.map(item => item.heading))
  var waiting: List<Size> = List.filled_by(candidates.size, at => at)
  for allows_long_strings in [false, true] {
    for candidate in replace(edit waiting, []) {
      if @saved >= excess { return }
      parent = candidates[candidate].heading.parent() else continue
      if not @places.has(parent) { @add(Trial(items, rows[parent], foldable, style)) }
      if style.layout == :run_in and parent.parent() is some(above) and not @places.has(above) {
        @add(Trial(items, rows[above], foldable, style))
      }

      at = @places[parent]
      if allows_long_strings
          or @families[at].trial.string_with(candidates[candidate].pages) <= style.longest_string {
        @fold(at, candidates, candidate)
        if @saved + @uncounted_lines >= excess { @count_all() }
      } else {
        waiting.push(candidate)
      }
    }

    @count_all()
  }
}

fn Plan.add(edit self, take trial: Trial) {
  is_misread = if trial.branch_count == 0 {
    @misread.has(trial.parent.heading)
  } else {
    trial.is_misread()
  }

  start = trial.tally(is_misread)
  @places[trial.parent.heading] = @families.size
  @families.push(Family {
    start,
    latest: start,
    chosen: start,
    branch_count: trial.branch_count,
    trial,
  })
}

fn Plan.fold(edit self, at: Size, candidates: [Item], candidate: Size) {
  line_count = @families[at].trial.fold(candidates, candidate)
  @families[at].uncounted_lines += line_count
  @uncounted_lines += line_count

  Family { trial, latest, .. } = @families[at]
  earned = (trial.fold_count() - latest.fold_count) * counting_budget / @candidate_count
  if earned >= trial.cost() or trial.folds_to_come() < last_folds or trial.is_newly_bare() {
    @count(at)
  }
}

fn Plan.count_all(edit self) {
  if @uncounted_lines == 0 { return }
  for at in 0..@families.size { @count(at) }
}

fn Plan.count(edit self, at: Size) {
  @uncounted_lines -= replace(edit @families[at].uncounted_lines, 0)
  @families[at].catch_up(reading_budget / @candidate_count)
  Family { latest, chosen, .. } = @families[at]
  if @saved_alone(at, latest) > @saved_alone(at, chosen) { @choose(at, latest) }
}

// A fold seldom changes whether a paragraph is misread, so that's guessed for a long one.
fn Family.catch_up(edit self, longest_read: Int) {
  while @trial.fold_count() > @latest.fold_count {
    is_guessed = @trial.left_count() > longest_read and not @trial.is_newly_bare()
    is_misread = if is_guessed { @latest.is_misread } else { @trial.is_misread() }
    tally = Tally { ..@trial.tally(is_misread), is_guessed }

    // A fold that gets its paragraph misread, and so lengthens it, would spoil all that follow.
    is_longer = tally.line_count(@trial.branch_count) > @latest.line_count(@trial.branch_count)
    if is_misread and not @latest.is_misread and is_longer {
      @trial.undo_to(tally.fold_count - 1)
    } else {
      @latest = tally
    }
  }
}

// If this tally empties its heading, the place of the family that's left with one branch fewer.
fn Plan.emptied_under(self, at: Size, tally: Tally) -> Size? {
  if not tally.is_emptied { return none }
  try @places.get(try @families[at].trial.parent.heading.parent())
}

fn Plan.saved_alone(self, at: Size, tally: Tally) -> Int {
  Family { trial, start, .. } = @families[at]
  own = start.line_count(trial.branch_count) - tally.line_count(trial.branch_count)
  above = @families[@emptied_under(at, tally) else return own]
  branch_count = above.trial.branch_count
  own + above.start.line_count(branch_count) - above.start.line_count(branch_count - 1)
}

fn Plan.choose(edit self, at: Size, take tally: Tally) {
  previous = replace(edit @families[at].chosen, tally)
  branch_count = @families[at].branch_count
  @saved += previous.line_count(branch_count) - tally.line_count(branch_count)
  if @emptied_under(at, previous) is some(above) { @add_branches(above, 1) }
  if @emptied_under(at, tally) is some(above) { @add_branches(above, -1) }
}

fn Plan.add_branches(edit self, at: Size, more: Int) {
  Family { chosen, branch_count, .. } = @families[at]
  @saved += chosen.line_count(branch_count) - chosen.line_count(branch_count + more)
  @families[at].branch_count += more
}

// Takes each trial back to what was chosen, and reads it if that was guessed.
fn Plan.confirm(edit self) {
  for at in 0..@families.size {
    edit family = @families[at]
    var tally = family.chosen
    if tally.fold_count == 0 { continue }
    family.trial.undo_to(tally.fold_count)
    if tally.is_guessed and family.trial.is_misread() != tally.is_misread {
      tally = family.trial.tally(not tally.is_misread)
    }

    @choose(at, if @saved_alone(at, tally) > 0 { tally } else { @families[at].start })
  }
}

// Leaving one cut out may make another needless, so this goes on until none is.
fn Plan.leave_out_needless(edit self) {
  var is_done = false
  while not is_done {
    is_done = true
    for at in 0..@families.size {
      (chosen, with_it) = (@families[at].chosen, @saved)
      if chosen.fold_count == 0 { continue }
      @choose(at, @families[at].start)
      if @saved < with_it { @choose(at, chosen) } else { is_done = false }
    }
  }
}
