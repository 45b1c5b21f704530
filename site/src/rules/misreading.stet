// Says what's to be reworded in a paragraph that would be misread.
import ./layout { is_misread }
import ./locators { Elision }
import ./outline { Item }
import ./paragraph { Paragraph }
import ./run_in { begins_with_page, is_bare, is_subtitle }

pub fn explain(paragraph: Paragraph, elision: Elision) -> Text {
  Paragraph { item, run_in } = paragraph
  if not is_misread(paragraph, elision) {
    return "Punctuation or a “see” at one end of a line may run it together with another."
  }

  if run_in.first_where(it => begins_with_page(wording(it, elision))) is some(subheading) {
    return "“{subheading.heading.name()}” would be read as a page."
  }

  last = run_in[run_in.size - 1]
  (name, last_name) = (item.heading.name(), last.heading.name())
  if run_in.size == 1 and item.pages.is_empty() and is_subtitle(name, last_name) {
    "“{name}: {last_name}” would be read as one name."
  } else if not item.targets.is_empty() and is_bare(wording(last, elision)) {
    "Its reference would seem to be that of “{last_name}”."
  } else {
    "Its punctuation, or a “see” in a name, would be read in another way."
  }
}

fn wording(item: Item, elision: Elision) -> Text { Paragraph { item }.wording(elision) }
