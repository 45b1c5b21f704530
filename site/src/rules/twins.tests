import ./helpers { read_index }
import ./locators { write_pages }

// Each mismatch as two headings, with what each lacks in brackets.
fn mismatches(text: Str) -> List<Text> {
  index = read_index(text)
  find_mismatches(Survey(index), index.entries.keys()).map(((first, second)) => {
    [first, second]
      .map(twin => "{twin.heading.title()} [{write_pages(twin.lacks, :full)}]")
      .join(" ")
  })
}

test "the same words in another order are the same topic" {
  expect mismatches("Fresnel lens, 1-9|lenses|  Fresnel, 4-12")
    == ["Fresnel lens [10–12] lenses: Fresnel [1–3]"]
  expect mismatches("UN (United Nations), 1|United Nations (UN), 1, 2").size == 1
}

test "a flipped subheading is compared with its twin, and not with the whole main heading" {
  expect mismatches("France, 1|  wine, 5|wine, 9|  in France, 5").is_empty()
  expect mismatches("France, 1|  wine, 5|wine, 9|  in France, 5, 5f")
    == ["France: wine [5f] wine: in France []"]
}

test "a subheading is compared with the main heading of its name" {
  expect mismatches("birds|  puffins, 2, 7|puffin, 2, 3") == ["birds: puffins [3] puffin [7]"]
  expect mismatches("birds|  puffins, 2|puffins, 3|  eggs, 2").is_empty()
}

test "these aren't mismatches" {
  expect mismatches(
    each(
      "birds|  puffins, 2, 3|puffins, 2-3",
      "birds|  puffins, 2|puffins. See birds: puffins",
      "lamps|  cost, 2|towers|  cost, 3",
      "lamps|  oil for, 2|oil, 3",
      "Smith, A., 1|Smith, 2",
    )
  ).is_empty()
}

// These make their plurals in each of the usual ways.
const nouns: List<Text> = [
  "gas gases", "house houses", "glass glasses", "ferry ferries", "box boxes", "oil oils",
  "church churches", "cache caches", "movie movies", "tie ties", "key keys", "hero heroes",
  "shoe shoes", "toe toes", "piano pianos", "wolf wolves", "knife knives", "life lives",
  "leaf leaves", "cave caves", "cafe cafes", "roof roofs", "waltz waltzes", "prize prizes",
  "woman women", "seaman seamen", "man men", "omen omens", "child children", "bus buses",
]

test "each noun is one topic with its own plural, and with no other" {
  for noun in nouns {
    for other in nouns {
      text = "{noun.cut(' ').0}, 1|{other.cut(' ').1 else ""}, 2"
      expect (text, mismatches(text).is_empty()) == (text, noun != other)
    }
  }
}

expect mismatches("volcano, 1|volcanoes, 2") == ["volcano [2] volcanoes [1]"]
