// Prints main headings with a capital, for a house that wants one. The index keeps them as typed.
import unicode
import ./emphasis { without_emphasis }
import ./heading { Heading }
import ./outline { Item }
import ./quotes { may_open_quotation }
import ./style { Casing }

// The main headings that get a capital, by how they're typed and by how they're printed.
pub type Capitals { by_typed: Map<Text, Text> = Map(), by_printed: Map<Text, Text> = Map() }
  claim every name, printed in @by_typed { @by_printed.get(printed) == name }
  claim every printed, name in @by_printed { @by_typed.get(name) == printed }

spec fn has_main(items: [Item], name: Text) -> Bool {
  any item in items { item.heading.names[0] == name }
}

pub fn Capitals.new(items: [Item], casing: Casing) -> Capitals {
  // Only a main heading of the index is respelled, and only to give it its capital.
  claim every name, printed in result.by_typed {
    casing == :capitalized and has_main(items, name) and with_capital(name) == printed
  }

  // It goes without only if another is typed or printed that way.
  claim every item in items {
    if casing == :capitalized and with_capital(item.heading.names[0]) is some(printed) {
      has_main(items, printed) or result.by_printed.has(printed)
    }
  }

  // No heading is given the name of another.
  claim every printed, _ in result.by_printed { not has_main(items, printed) }

  var capitals = Capitals {}
  if casing == :as_typed { return capitals }
  names = Set.of(items.map(item => item.heading.names[0]))
  for name in names {
    invariant every done in names {
      if not _rest.has(done) and with_capital(done) is some(capital) {
        names.has(capital) or capitals.by_printed.has(capital)
      }
    }

    printed = with_capital(name) else continue

    // Two names may have the same capital, as "fish" and "ﬁsh" do.
    if names.has(printed) or capitals.by_printed.has(printed) { continue }
    capitals.by_typed[name] = printed
    capitals.by_printed[printed] = name
  }

  capitals
}

pub fn Capitals.printed(self, item: Item) -> Item {
  claim result.pages == item.pages and result.subheading_count == item.subheading_count
  claim result.heading.names[0] == (@by_typed.get(item.heading.names[0]) else item.heading.names[0])
  claim result.heading.names[1..] == item.heading.names[1..]
  claim result.targets.size == item.targets.size
  claim every at, target in item.targets { result.targets[at].names[1..] == target.names[1..] }

  Item {
    ..item,
    heading: respelled(item.heading, @by_typed),
    targets: item.targets.map(target => respelled(target, @by_typed)),
  }
}

// Finds a printed entry's heading in the index.
pub fn Capitals.typed(self, printed: Heading) -> Heading { respelled(printed, @by_printed) }

// What a reader relies on, for any two entries of an index.
pub proof fn capitals_mislead_nobody(items: [Item], casing: Casing, first: Item, second: Item) {
  require items.has(first) and items.has(second)

  // Two main headings are printed alike just if they're typed alike.
  claim if Capitals(items, casing) returns capitals {
    (capitals.printed(first).heading.names[0] == capitals.printed(second).heading.names[0])
      == (first.heading.names[0] == second.heading.names[0])
  }

  // A reference spells its main heading as that's printed, and any other keeps its wording.
  claim if Capitals(items, casing) returns capitals {
    every at, target in second.targets {
      printed = capitals.printed(second).targets[at]
      if target.names[0] == first.heading.names[0] {
        printed.names[0] == capitals.printed(first).heading.names[0]
      } else {
        printed == target or has_main(items, target.names[0])
      }
    }
  }

  claim if Capitals(items, casing) returns capitals {
    capitals.typed(capitals.printed(first).heading) == first.heading
  }
}

fn respelled(heading: Heading, spellings: Map<Text, Text>) -> Heading {
  main = spellings.get(heading.names[0]) else return heading
  Heading { names: [main] + heading.names[1..] }
}

// Returns none for a name that's left as typed, whatever the other headings are.
fn with_capital(name: Str) -> Text? {
  seen = without_emphasis(name)
  first_word = unicode.split_prefix_where(seen, c => not c.is_space()).0.char_list()
  if first_word.any(c => is_capital(c) or unicode.is_digit(c)) { return none }
  letter = try first_word.first_where(c => not is_opening(c))
  if unicode.category(letter) != :lowercase_letter or unicode.script(letter) != :latin {
    return none
  }

  name.replace_first("{letter}", capital_of(letter))
}

fn is_capital(c: Char) -> Bool { unicode.category(c) is :uppercase_letter | :titlecase_letter }

fn is_opening(c: Char) -> Bool {
  unicode.category(c) is :open_punctuation | :initial_punctuation or may_open_quotation(c)
}

// Some letters have no capital of one character. The "ﬁ" that's copied from a PDF becomes "Fi".
fn capital_of(letter: Char) -> Text {
  if unicode.title_char(letter) != letter { return "{unicode.title_char(letter)}" }
  upper = unicode.upper("{letter}")
  first = upper.first_chars(1)
  "{first}{unicode.lower(upper[first.size..])}"
}
