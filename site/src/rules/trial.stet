// Counts the lines of one heading and its subheadings, as one after another of them is folded.
import ./heading { Heading }
import ./misreading { is_misread }
import ./outline { Item }
import ./pages { Pages }
import ./paragraph { Paragraph, closing, entry_pieces, middle, opening }
import ./style { Style }
import ./typeset { Column, word_widths }

// How long a trial was, after some of its folds. A branch is a subheading that has subheadings of
// its own. Each is counted as if they'd been folded into it, which is when the heading can be run
// in.
pub data Tally {
  fold_count: Size = 0,
  is_emptied: Bool = false,
  is_misread: Bool = false,
  is_guessed: Bool = false,  // `is_misread` was found before the latest fold.
  indented_lines: Int = 0,
  flat_lines: Int = 0,  // It takes this many once it has no branches.
}

pub fn Tally.line_count(self, branch_count: Int) -> Int {
  if branch_count == 0 { @flat_lines } else { @indented_lines }
}

// It takes `line_count` lines when it's indented, and has words of these widths when it's run in.
data Subheading { item: Item, line_count: Int, widths: List<Int> }

// `candidate` is its place among the candidates, and `place` is where it was in `left`.
data Fold { candidate: Size, place: Size, subheading: Subheading }

pub type Trial {
  style: Style,
  may_run_in: Bool,
  pub readonly branch_count: Int,
  foldable_count: Int,
  uncut: Item,
  pub readonly parent: Item,
  left: List<Subheading>,
  folds: List<Fold> = [],
}

// This is for the heading at `items[at]`.
pub fn Trial.new(items: [Item], at: Size, foldable: Set<Heading>, style: Style) -> Trial {
  parent = items[at]
  var subheadings = List<Item>(), branch_count = 0, may_run_in = style.layout == :run_in
  for item in items[at + 1..] {
    depth = item.heading.depth() - parent.heading.depth()
    if depth <= 0 { break }
    if depth == 1 {
      subheadings.push(item)
      if item.subheading_count > 0 { branch_count += 1 }
    } else if may_run_in and foldable.has(item.heading) {
      subheadings[subheadings.size - 1].fold(item)
    } else {
      may_run_in = false
    }
  }

  var left = List<Subheading>()
  for item in take subheadings {
    widths = if may_run_in { word_widths(middle(item, style.elision, :italic)) } else { [] }
    left.push(Subheading { line_count: own_lines(item, style), widths, item })
  }

  foldable_count = left.count(it => foldable.has(it.item.heading))
  Trial { style, may_run_in, branch_count, foldable_count, uncut: parent, parent, left }
}

// The places of the folded subheadings among the candidates.
pub fn Trial.folded(self) -> List<Size> { @folds.map(fold => fold.candidate) }

pub fn Trial.fold_count(self) -> Size { @folds.size }

pub fn Trial.folds_to_come(self) -> Int { @foldable_count - @folds.size }

// How many page numbers the heading would have, with these too.
pub fn Trial.string_with(self, pages: Pages) -> Size {
  var joined = copy @parent.pages
  joined.add_all(pages)
  joined.count()
}

pub fn Trial.left_count(self) -> Size { @left.size }

// Roughly the work of counting its lines, where wording one locator is 1.
pub fn Trial.cost(self) -> Int { @parent.pages.count() + @left.size / 10 }

// Returns how many lines the subheading took when it was indented.
pub fn Trial.fold(edit self, candidates: [Item], candidate: Size) -> Int {
  name = candidates[candidate].heading.name()
  place =
    @left.find_where(it => it.item.heading.name() == name) else panic("It's folded only once.")
  subheading = @left.remove(place)
  line_count = subheading.line_count
  @parent.fold(subheading.item)
  @folds.push(Fold { candidate, place, subheading })
  line_count
}

// Whether the latest fold left a subheading with no pages at the end, to be given the references.
pub fn Trial.is_newly_bare(self) -> Bool {
  @folds.last()?.place == @left.size and @left.last() is some(last) and last.item.pages.is_empty()
}

pub fn Trial.undo_to(edit self, fold_count: Size) {
  if @folds.size == fold_count { return }
  while @folds.size > fold_count and @folds.pop() is some(fold) {
    @left.insert(fold.place, fold.subheading)
  }

  @parent = @uncut
  for fold in @folds { @parent.fold(fold.subheading.item) }
}

pub fn Trial.is_misread(self) -> Bool {
  @may_run_in
    and is_misread(Paragraph { item: @parent, run_in: @left.map(it => it.item) }, @style.elision)
}

pub fn Trial.tally(self, is_misread: Bool) -> Tally {
  is_run_in = @may_run_in and not is_misread and not @left.is_empty()
  indented_lines = if is_run_in and @branch_count == 0 {
    0  // With no branches, this isn't asked for.
  } else {
    own_lines(@parent, @style) + @left.sum(it => it.line_count)
  }

  Tally {
    fold_count: @folds.size,
    is_emptied: @left.is_empty(),
    is_misread,
    indented_lines,
    flat_lines: if is_run_in { @run_in_lines() } else { indented_lines },
  }
}

fn Trial.run_in_lines(self) -> Int {
  var column = Column(@parent.heading, @style)
  last = @left.size - 1
  column.fill(word_widths(opening(@parent, @style.elision)))
  for subheading in @left[..last] { column.fill(subheading.widths) }
  column.fill(word_widths(closing(@parent, @left[last].item, @style.elision, :italic)))
  column.line_count
}

fn own_lines(item: Item, style: Style) -> Int {
  var column = Column(item.heading, style)
  column.fill(word_widths(entry_pieces(item, style.elision, :italic)))
  column.line_count
}
