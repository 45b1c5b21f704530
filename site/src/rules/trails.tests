import ./helpers { read_index }

// Follows the first reference of the heading "a".
fn trail(text: Str) -> Trail {
  index = read_index(text)
  follow(Survey(index), Heading.main("a"), index.entries[Heading.main("a")].targets[0])
}

fn headings(titles: [Str]) -> List<Heading> { titles.map(title => Heading.parse(title)) }

test "a reference is sound if its target has pages, or its subheadings do" {
  expect trail("a. See b|b|  c, 4") == :sound
  expect trail("a, 1. See also b|b, 2. See also a") == :sound
}

test "a circle lists its stops in the order that a reader meets them" {
  expect trail("a, 1. See also a") == :circle(headings(["a"]))
  expect trail("a. See d|b. See a|c. See b|d. See c") == :circle(headings(["a", "d", "c", "b"]))
  expect trail("a, 1. See also b|b. See a") == :circle(headings(["a", "b"]))
  expect trail("a. See b|b|  c. See a") == :circle(headings(["a", "b", "b: c"]))
}

test "a reference can lead nowhere in several ways" {
  expect trail("a. See b") == :missing
  expect trail(each("a. See b|b", "a. See b|b. See c", "a. See b|b. See c|c. See b")) == :dead_end
}

test "a detour ends at the first pages that it finds" {
  expect trail("a. See b|b. See c; d|c, 1. See also f|d. See e|e, 2|f, 3")
    == :detour(headings(["c", "e"]))
}
