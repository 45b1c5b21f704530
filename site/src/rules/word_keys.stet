// Compares names by their words alone.
import unicode
import ./emphasis { without_emphasis }

// Any other mark is a sign, and counts. That goes for the rarest quotation marks too: ‚ ‹ and ›.
const punctuation: List<Char> = `.,:;!?¡¿…·/&_()[]"'‘’“”„«»-‐‑‒–—`.char_list()

// Punctuation and italics are left out, but not the sign of "C++" or "B♭".
pub fn words_of(title: Str) -> List<Text> {
  unicode
    .split_where(without_emphasis(title), c => c.is_space() or punctuation.has(c))
    .filter(word => not word.is_empty())
    .map(word => Text(word))
}

fn bare_words(title: Str) -> Text { words_of(title).join(" ") }

// A reference finds the heading that has its key, so "Lamps, oil" finds "lamps: oil".
pub fn title_key(title: Str) -> Text { unicode.lower(bare_words(title)) }

// One name has another in it, as whole words and whatever their case, if its key has the other's.
// Unlike `title_key`, this also takes "ß" for "ss" and "ﬁ" for "fi". A match here only keeps a
// subheading from being cut, but one there rewords a reference.
pub fn word_key(name: Str) -> Text { " {unicode.fold_full(bare_words(name))} " }

expect title_key("*Lamps*, oil") == title_key("lamps: oil")
expect title_key("Straße") != title_key("STRASSE") and word_key("Straße") == word_key("STRASSE")
