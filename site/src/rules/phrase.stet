// Takes one entry's text apart, as in "Smeaton, John, 40–44, *42*. See also Eddystone".
import ./cross_references { Target, cut_inner_reference, cut_reference, parse_targets }
import ./locators { spread_emphasis }
import ./name { Name }
import ./pages { Range }
import ./trailing_pages { Habits, cut_pages }

// The targets are as they were typed, since the headings that they name may come later.
pub data Phrase { name: Name, ranges: List<Range> = [], targets: List<Target> = [] }

pub fn parse_phrase(text: Str, habits: Habits = Habits {}) -> Phrase {
  (rest, aside) = cut_inner_reference(text) else (Text(text), "")
  (body, reference) = cut_reference(rest)
  (typed, ranges) = cut_pages(spread_emphasis(body), habits)
  name = Name.parse(typed)
  targets = parse_targets(aside, name.text) + parse_targets(reference, name.text)
  Phrase { name, ranges, targets }
}
