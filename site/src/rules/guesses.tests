import ./outline { outline }
import ./reader { parse_index }
import ./style { Style }

test "a missing target is guessed only when something is close" {
  items = outline(parse_index("fog signals, 1\nkeepers\n  pay, 2\nwages, 3"), Style {})
  (typed, meant) = each(
    ("Fog singals", "fog signals"),
    ("pay", "keepers: pay"),
    ("keepers: uniforms", "keepers"),
    ("wage", ""),
    ("tides", ""),
  )
  expect (guess_target(items, Heading.main("wages"), Heading.parse(typed))?.title() else "")
    == meant
}
