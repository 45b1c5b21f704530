// Counts the lines of one heading and its subheadings, as one after another of them is folded.
import ./misreading { is_misread }
import ./outline { Item }
import ./paragraph { Paragraph, closing, middle, opening }
import ./style { Style }
import ./typeset { Column, count_lines, word_widths }

// The widths are those of its words in a run-in paragraph.
data Subheading { item: Item, widths: List<Int> }

// A branch is a subheading that has subheadings of its own. It's counted here as if they'd all been
// folded into it, which is when this heading could be run in.
pub type Trial {
  pub readonly parent: Item,
  pub readonly folded: List<Item> = [],
  branch_count: Int,
  left: List<Subheading>,  // This is empty if they can't be run in, whatever is folded.
  left_lines: Int,         // They take this many lines when they're indented.
  pub readonly is_misread: Bool = false,
  is_guessed: Bool = false,  // `is_misread` was found before the latest fold.
  indented_lines: Int = 0,
  flat_lines: Int = 0,  // With no branches left, it takes this many lines.
}

pub fn Trial.new(
  parent: Item,
  subheadings: [Item],
  branch_count: Int,
  may_run_in: Bool,
  style: Style,
) -> Trial {
  left = subheadings.filter(_ => may_run_in).map(item => {
    Subheading { item, widths: word_widths(middle(item, style.elision, :italic)) }
  })

  var trial = Trial {
    parent,
    branch_count,
    left,
    left_lines: subheadings.sum(it => own_lines(it, style)),
  }

  trial.read(style)
  trial.count(style)
  trial
}

pub fn Trial.line_count(self, emptied_branches: Int = 0) -> Int {
  if emptied_branches == @branch_count { @flat_lines } else { @indented_lines }
}

pub fn Trial.is_emptied(self) -> Bool { @parent.subheading_count == 0 }

// Reading is slow, and a fold seldom changes whether a paragraph is misread. So one that has more
// than `longest_read` subheadings is only read again if it now ends in one with no pages.
pub fn Trial.and_fold(self, subheading: Item, longest_read: Int, style: Style) -> Trial {
  claim result.folded == @folded + [subheading]

  name = subheading.heading.name()
  var next = Trial {
    ..self,
    parent: @parent.with_folded(subheading),
    folded: @folded + [subheading],
    left: @left.filter(it => it.item.heading.name() != name),
    left_lines: @left_lines - own_lines(subheading, style),
    is_guessed: true,
  }

  is_newly_bare = next.left.last() is some(last)
    and last.item.pages.is_empty()
    and @left.last()?.item.heading == subheading.heading
  if next.left.size <= longest_read or is_newly_bare { next.read(style) }
  next.count(style)
  next
}

// The same trial, with nothing guessed.
pub fn Trial.confirmed(self, style: Style) -> Trial {
  claim result.folded == @folded

  if not @is_guessed { return self }
  var trial = self
  trial.read(style)
  if trial.is_misread != @is_misread { trial.count(style) }
  trial
}

fn Trial.read(edit self, style: Style) {
  @is_misread =
    is_misread(Paragraph { item: @parent, run_in: @left.map(it => it.item) }, style.elision)
  @is_guessed = false
}

fn Trial.count(edit self, style: Style) {
  if @left.is_empty() or @is_misread or @branch_count > 0 {
    @indented_lines = own_lines(@parent, style) + @left_lines
  }

  @flat_lines = if @left.is_empty() or @is_misread { @indented_lines } else { @run_in_lines(style) }
}

fn Trial.run_in_lines(self, style: Style) -> Int {
  var column = Column(@parent.heading, style)
  last = @left.size - 1
  column.fill(word_widths(opening(@parent, style.elision)))
  for subheading in @left[..last] { column.fill(subheading.widths) }
  column.fill(word_widths(closing(@parent, @left[last].item, style.elision, :italic)))
  column.line_count
}

fn own_lines(item: Item, style: Style) -> Int { count_lines([Paragraph { item }], style) }
