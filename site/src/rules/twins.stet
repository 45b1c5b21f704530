// Finds topics that are filed in two places, whose pages ought to agree.
import json { Json }
import text_search
import ./alphabet { is_small_word }
import ./heading { Heading }
import ./pages { Pages }
import ./survey { Survey }
import ./word_keys { words_of }

// One of the two places, and the pages that a reader who looks only there will miss.
pub data Twin {
  heading: Heading,
  lacks: Pages = Pages(),
  remedy: Pages = Pages(),  // These are the whole ranges that have them, which join up when added.
}

Twin is Json

pub fn find_mismatches(survey: Survey, headings: [Heading]) -> List<(Twin, Twin)> {
  filed = headings.filter(heading => not survey.pages_within(heading).is_empty())
  by_topic = filed.group_by(heading => topic(heading.title()))
  var pairs = List<(Twin, Twin)>()

  // These have the same words, as "lenses: Fresnel" and "Fresnel lens" do.
  for _, group in by_topic {
    for other in group[1..] { pairs.push(compare(survey, group[0], other)) }
  }

  // These are subheadings that are also main headings, as in "birds: puffins" and "puffins". One
  // that has a twin above is an aspect of the main heading, and not the whole of it.
  for _, group in by_topic {
    [heading] = group else continue
    if not names_a_topic(heading) { continue }
    namesakes = by_topic.get(topic(heading.name())) else continue
    main = namesakes.first_where(it => it.depth() == 0 and not heading.is_within(it)) else continue
    (narrow, broad) = compare(survey, heading, main)

    // A main heading with subheadings of its own is expected to say more.
    pairs.push((if survey.below(main).is_empty() { narrow } else { Twin { heading } }, broad))
  }

  pairs.filter(((first, second)) => not first.lacks.is_empty() or not second.lacks.is_empty())
}

fn compare(survey: Survey, first: Heading, second: Heading) -> (Twin, Twin) {
  (shortfall(survey, first, second), shortfall(survey, second, first))
}

fn shortfall(survey: Survey, heading: Heading, other: Heading) -> Twin {
  (ours, theirs) = (survey.pages_within(heading), survey.pages_within(other))
  needed = theirs.ranges.filter(range => not Pages.of([range]).without(ours).is_empty())
  Twin { heading, lacks: theirs.without(ours), remedy: Pages.of(needed) }
}

// A subheading such as "oil for" or "in wartime" only makes sense with its parent.
fn names_a_topic(heading: Heading) -> Bool {
  words = heading.name().words().list()
  heading.depth() > 0 and not [words.first(), words.last()].any(word => is_small_word(word else ""))
}

// The same for any two titles that differ only in word order, small words, case or plurals.
fn topic(title: Str) -> Text {
  words = words_of(title).map(word => text_search.fold(word))

  // A lone "a" may be an initial, or a vitamin.
  words
    .filter(word => word == "a" or not (word.is_empty() or is_small_word(word)))
    .map(word => stem(word))
    .sorted()
    .join(" ")
}

// Each plural is without its "s".
const irregular_endings: List<(Text, Text)> = [
  ("men", "man"), ("children", "child"), ("lve", "lf"), ("eave", "eaf"), ("ive", "ife"),
]

// This isn't always a word, since it only has to be the same for "lens" and "lenses".
fn stem(word: Str) -> Text {
  bare = if word.size <= 3 { word } else { word.trim_suffix("s") }
  if irregular_endings.first_where(it => bare.ends_with(it.0)) is some((plural, singular)) {
    return "{bare.trim_suffix(plural)}{singular}"
  }

  if bare.size <= 3 { return bare }
  if bare.strip_suffix("ie") is some(start) { return "{start}y" }
  takes_es = ["se", "xe", "ze", "che", "she", "oe"].any(end => bare.ends_with(end))
  root = if takes_es { bare.trim_suffix("e") } else { word }
  if root.size <= 3 { root } else { root.trim_suffix("s") }
}
