// Prints main headings with a capital, for a house that wants one. The index keeps them as typed.
import unicode
import ./emphasis { without_emphasis }
import ./heading { Heading }
import ./outline { Item }
import ./style { Casing }

// These open a quotation too, though Unicode doesn't say so. The ’ of "’til" is an apostrophe.
const other_quotes: List<Char> = `"'»›”`.char_list()

// The main headings that get a capital, by how they're typed and by how they're printed.
pub type Capitals { by_typed: Map<Text, Text> = Map(), by_printed: Map<Text, Text> = Map() }

pub fn Capitals.new(items: [Item], casing: Casing) -> Capitals {
  var capitals = Capitals {}
  if casing == :as_typed { return capitals }
  names = Set.of(items.map(item => item.heading.names[0]))
  for name in names {
    printed = with_capital(name) else continue

    // Two names may have the same capital, as "fish" and "ﬁsh" do.
    if names.has(printed) or capitals.by_printed.has(printed) { continue }
    capitals.by_typed[name] = printed
    capitals.by_printed[printed] = name
  }

  capitals
}

pub fn Capitals.printed(self, item: Item) -> Item {
  Item {
    ..item,
    heading: respelled(item.heading, @by_typed),
    targets: item.targets.map(target => respelled(target, @by_typed)),
  }
}

// Finds a printed entry's heading in the index.
pub fn Capitals.typed(self, printed: Heading) -> Heading { respelled(printed, @by_printed) }

fn respelled(heading: Heading, spellings: Map<Text, Text>) -> Heading {
  main = spellings.get(heading.names[0]) else return heading
  Heading { names: [main] + heading.names[1..] }
}

// Returns none for a name that's left as typed, whatever the other headings are.
fn with_capital(name: Str) -> Text? {
  seen = without_emphasis(name)
  first_word = unicode.split_prefix_where(seen, c => not c.is_space()).0.char_list()
  if first_word.any(c => is_capital(c) or unicode.is_digit(c)) { return none }
  letter = try first_word.first_where(c => not is_opening(c))
  if unicode.category(letter) != :lowercase_letter or unicode.script(letter) != :latin {
    return none
  }

  name.replace_first("{letter}", capital_of(letter))
}

fn is_capital(c: Char) -> Bool { unicode.category(c) is :uppercase_letter | :titlecase_letter }

fn is_opening(c: Char) -> Bool {
  unicode.category(c) is :open_punctuation | :initial_punctuation or other_quotes.has(c)
}

// Some letters have no capital of one character. The "ﬁ" that's copied from a PDF becomes "Fi".
fn capital_of(letter: Char) -> Text {
  if unicode.title_char(letter) != letter { return "{unicode.title_char(letter)}" }
  upper = unicode.upper("{letter}")
  first = upper.first_chars(1)
  "{first}{unicode.lower(upper[first.size..])}"
}
