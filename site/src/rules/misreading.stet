// Finds whether a run-in paragraph would be read differently from its indented lines, and why.
import ./asides { mask_asides }
import ./locators { Elision }
import ./ordinary { is_ordinary }
import ./outline { Item }
import ./paragraph { Paragraph, indented, subheading_pieces, write_index }
import ./reader { are_read_alike }
import ./run_in { begins_with_page, is_bare, is_subtitle }

pub fn is_misread(paragraph: Paragraph, elision: Elision) -> Bool {
  if paragraph.run_in.is_empty() { return false }

  // Reading a whole index back would take too long, and ordinary entries have few ways to go wrong.
  if is_ordinary(paragraph.item) and paragraph.run_in.all(is_ordinary) {
    return usual_fault(paragraph, elision) is not none
  }

  not say_the_same([paragraph], paragraph.items(), elision)
}

pub fn say_the_same(paragraphs: [Paragraph], items: [Item], elision: Elision) -> Bool {
  are_read_alike(write_index(paragraphs, elision), write_index(indented(items), elision))
}

// Says what's to be reworded in a paragraph that was left indented.
pub fn explain(paragraph: Paragraph, elision: Elision) -> Text {
  if not is_misread(paragraph, elision) {
    return "Punctuation or a “see” at one end of a line may run it together with another."
  }

  usual_fault(paragraph, elision)
    else "Its punctuation, or a “see” in a name, would be read in another way."
}

fn usual_fault(paragraph: Paragraph, elision: Elision) -> Text? {
  Paragraph { item, run_in } = paragraph
  for subheading in run_in {
    name = subheading.heading.name()
    if begins_with_page(name) and begins_with_page(wording(subheading, elision)) {
      return "“{name}” would be read as a page."
    }
  }

  last = try run_in.last()
  (first_name, last_name) = (item.heading.name(), last.heading.name())
  if run_in.size == 1
      and item.pages.is_empty()
      and is_subtitle(mask_asides(first_name), last_name) {
    "“{first_name}: {last_name}” would be read as one name."
  } else if not item.targets.is_empty() and is_bare(wording(last, elision)) {
    "Its reference would seem to be that of “{last_name}”."
  } else {
    none
  }
}

fn wording(subheading: Item, elision: Elision) -> Text {
  subheading_pieces(subheading, elision, :plain).join("")
}
