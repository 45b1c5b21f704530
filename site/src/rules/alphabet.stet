// The two alphabetical orders that indexes use, as the Chicago Manual describes them.
import json { Json }
import text_search
import unicode
import ./emphasis { is_in_word, mask_italics }
import ./heading { Heading }
import ./quotes { is_quotation_mark }
import ./roman

pub table Alphabet | label: Str         | example: Str {
  word_by_word     | "Word by word"     | "New York comes before Newark."
  letter_by_letter | "Letter by letter" | "Newark comes before New York."
}

Alphabet is Json

const small_words: List<Text> = [
  "a", "an", "and", "as", "at", "by", "for", "from", "in", "of", "on", "the", "to", "versus", "vs",
  "with",
]

const articles: List<Text> = ["a", "an", "the"]

// A name comes before the same name with a gloss, then with a comma, and then with another word.
// These marks sort in that order, and before any letter or digit.
const gloss_mark = "!"
const comma_mark = "#"
const space_mark = "$"

const digits = ascii_set("0123456789")
const numeral_letters = ascii_set("IVX")  // These go as far as XXXIX.

pub fn is_small_word(word: Str) -> Bool { small_words.has(word.lower_ascii()) }

// Returns the headings as they're printed, each followed by its subheadings.
pub fn Alphabet.sort(self, headings: [Heading]) -> List<Heading> {
  claim is_permutation(result, headings)

  keys = Map.of(headings, heading => (heading, @path_key(heading)))
  headings.sorted_by(heading => keys[heading][..])
}

// Names that tie are told apart by their spelling, or their subheadings would be shuffled together.
fn Alphabet.path_key(self, heading: Heading) -> List<Text> {
  var key = List<Text>()
  for depth, name in heading.names { key.push("{@name_key(name, depth)} {name}") }
  key
}

fn Alphabet.name_key(self, name: Str, depth: Size) -> Text {
  var key = "", pause = ""
  for c in pad_numbers(significant_words(name, depth).join(" ")).chars {
    // Unicode calls these letters, but an index treats the mark of "ʿAbbas" as an apostrophe.
    if c is 'ʹ'..='ʿ' { continue }
    if c.is_digit() or unicode.is_letter(c) {
      if not key.is_empty() { key.add(pause) }
      key.push_char(c)
      pause = ""
    } else if c == '(' {
      pause = gloss_mark
    } else if c == ',' {
      pause = comma_mark
    } else if c == ' ' and pause.is_empty() and self == :word_by_word {
      pause = space_mark
    }
  }

  key
}

// A subheading isn't filed under "and" or "of", unless that's part of a title. A main heading only
// loses "The", since "A priori" and "In Memoriam" belong where they're spelled.
fn significant_words(name: Str, depth: Size) -> List<Text> {
  words = text_search.fold(numerals_as_digits(name)).words().list().map(word => Text(word))
  start = words.find_where(word => {
    bare = unicode.trim_where(word, c => unicode.is_punctuation_or_symbol(c) and c != ',')
    if depth == 0 { bare != "the" } else { not is_small_word(bare) }
  })

  if depth > 0 and start != 0 and title_start(name) is some(at) and at < (start else words.size) {
    return words[at..]
  }

  words[(start else 0)..]
}

// Finds the first word that's in italics or quotation marks, apart from a title's opening article.
fn title_start(name: Str) -> Int? {
  masked = mask_italics(name)
  var at = 0, is_quoted = false, follows_title = false
  for place, word in name.words().list() {
    at += name.bytes[at..].find_bytes(word) else panic("It's a word of the name.")
    (before, rest) = unicode.split_prefix_where(word, c => not is_in_word(c))
    (letters, after) = unicode.split_suffix_where(rest, c => not is_in_word(c))
    if has_quotation_mark(before) { is_quoted = true }
    is_title = is_quoted or masked.get(at + before.size) == '_'

    // The "A" of "A. J." is an initial.
    is_article = articles.has(letters.lower_ascii()) and not after.has('.')
    if is_title and (follows_title or not is_article) { return place }
    if has_quotation_mark(after) { is_quoted = false }
    follows_title = is_title
    at += word.size
  }

  none
}

fn has_quotation_mark(text: Str) -> Bool { text.char_list().any(is_quotation_mark) }

// With this, "Louis IX" is filed as "Louis 9".
fn numerals_as_digits(name: Str) -> Text {
  if name.bytes.find_in(numeral_letters) is none { return name }
  plain = name.replace("*", "")
  var words = List<Text>()
  for word in plain.words() {
    letters = word.cut(',').0
    if letters.bytes.all(c => numeral_letters.has(c))
        and words.last() is some(previous)
        and takes_a_numeral(previous)
        and roman.parse(letters.lower_ascii()) is some(number) {
      words.push("{number}{word[letters.size..]}")
    } else {
      words.push(word)
    }
  }

  words.join(" ")
}

// Whether this is a word with no comma after it. The V of "Naipaul, V" is an initial.
fn takes_a_numeral(word: Str) -> Bool {
  (word.cut_last(',').1 else word).char_list().any(c => c.is_digit() or unicode.is_letter(c))
}

// With this, "Apollo 8" comes before "Apollo 11".
fn pad_numbers(text: Str) -> Text {
  var padded = "", rest = text
  while rest.bytes.find_in(digits) is some(start) {
    var end = rest.bytes.skip(start, digits)
    while rest.get(end) == ',' and rest.bytes.skip(end + 1, digits) == end + 4 { end += 4 }
    padded.add("{rest[..start]}{rest[start..end].replace(",", "").pad_start(12, fill: '0')}")
    rest = rest[end..]
  }

  padded + rest
}
