const figure = Marking { after: "f" }

fn span(first: PageNumber, last: PageNumber, marking: Marking = Marking {}) -> Range {
  Range { first, last, marking }
}

test "a range that bridges two others joins all three" {
  assorted = [span(20, 25), span(3, 3), span(10, 14), span(14, 20)]
  expect Pages.of(assorted).ranges == [span(3, 3), span(10, 25)]
}

test "an illustration isn't swallowed by the text around it" {
  pages = Pages.of([span(12, 12, figure), span(10, 14), span(12, 12)])
  expect pages.ranges == [span(10, 14), span(12, 12, figure)]
}

test "consecutive pages stay apart until they're closed up" {
  pages = Pages.of([span(13, 14), span(12, 12), span(16, 16), span(15, 15, figure)])
  expect pages.count() == 4
  expect pages.closed_up().ranges == [span(12, 14), span(15, 15, figure), span(16, 16)]
}

test "front matter comes first and plates come last" {
  ordered = [
    span(9, 9, Marking { is_roman: true }),
    span(5, 9),
    span(1, 1, Marking { before: "plate " }),
  ]
  expect Pages.of(ordered.reversed()).ranges == ordered
}

test "taking pages from the middle of a range splits it" {
  left = Pages.of([span(10, 20), span(12, 12, figure)]).without(Pages.of([span(12, 13)]))
  expect left.ranges == [span(10, 11), span(12, 12, figure), span(14, 20)]
}
