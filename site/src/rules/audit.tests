import ./books { make_up_book }
import ./heading { Heading }
import ./locators { Elision }
import ./moves { Move }
import ./outline { outline }
import ./paragraph { indented, write_index }
import ./reader { parse_index }
import ./style { Style }

// Returns "dropped | vanished | unpasted".
fn findings(pasted: Str, original: Index, current: Index, elision: Elision = :chicago) -> Text {
  audit =
    Audit(pasted, original, write_index(indented(outline(current, Style {})), elision), current)
  [audit.dropped, audit.vanished, audit.unpasted].map(pages => write_pages(pages, :full)).join("|")
}

// Pretends that the reader made one text out to be another.
fn misread(pasted: Str, taken_for: Str) -> Text {
  findings(pasted, parse_index(taken_for), parse_index(taken_for))
}

test "a page that's lost or invented in reading is found" {
  expect misread("fog, xii, 124,\n  127", "fog, 124") == "|xii, 127|"
  expect misread("fog, 12-15", "fog, 12, 15") == "|13–14|"
  expect misread("fog, 12, 15", "fog, 12-15") == "||13–14"
  expect misread("fog, 124–\n  27", "fog, 27, 124") == "|125–127|27"
}

test "a page that was read as a name is missed once that name is gone" {
  pasted = "keepers, 14\n  30, 41"
  index = parse_index(pasted)
  expect findings(pasted, index, index) == "||"
  expect findings(pasted, index, Move.fold([Heading.parse("keepers: 30")]).apply(index)) == "|30|"
}

test "a page that's dropped is only reported once" {
  pasted = "fog, 3-5, 9n2\nhaze, 5"
  expect findings(pasted, parse_index(pasted), parse_index("haze, 5")) == "3–4, 9n2||"
}

test "no way of typing a range raises a false alarm" {
  text = each(
    "fog, 45f–47f, 98 -- 102, 201–09, xi-xiv",
    "fog, *124–*\n\u{a0}*27*",
    "fog, 45-12, 212nn3–4, 007, 100000",
    "Boeing, 4\n– 707, 45",
    "fog, 4\nBoeing—\n  707, 45",
    "",
  )
  expect misread(text, text) == "||"
}

test "a made-up index raises no false alarm" (seed: u64, elision: Elision) {
  (text, _) = make_up_book(seed)
  index = parse_index(text)
  expect findings(text, index, index, elision: elision) == "||"
}
