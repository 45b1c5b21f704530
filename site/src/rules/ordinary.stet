// Tells the entries that hold no surprise for the reader, so that they needn't be read back. It's
// safe to leave one out, which only takes longer.
import unicode
import ./asides { mask_asides }
import ./emphasis { is_in_word, spans }
import ./name { Name }
import ./outline { Item }
import ./pages { Marking }
import ./punctuation { ends_in_stop, skip_closing_marks, without_full_stop }
import ./quotes { double_quotes }

const harmless =
  ascii_set_where(c => c is 'a'..='z' | 'A'..='Z' | '0'..='9' or " ,.'-&/!?[]".has(c))

const other_harmless: List<Char> = "‘’–".char_list()
const pairs: List<Text> = ["()"] + double_quotes.map(quote => "{quote.open}{quote.close}")
const run_on_endings: List<Text> = [",", "-", "–", " "]

// These would change the meaning of a "see" before them.
const words_after_see: List<Text> = ["of", "also", "under"]

pub fn is_ordinary(item: Item) -> Bool {
  name = item.heading.name()
  is_ordinary_name(name)
    and has_ordinary_comma(item.name())
    and (not item.pages.is_empty() or (name.size > 1 and takes_a_stop(name)))
    and item.pages.ranges.all(range => is_ordinary_mark(range.marking))
    and item.targets.all(target => {
      target.names.all(it => is_ordinary_name(it) and it.count(",") == it.count(", "))
        and not words_after_see.has(target.names[0].cut(' ').0.replace("*", "").lower_ascii())
    })
}

// A comma inside a single mark changes how much of the line is taken for a title (see asides.stet),
// and one inside several marks is rare enough to be read back.
fn has_ordinary_comma(name: Name) -> Bool {
  name.comma_inside.is_empty() or double_quotes.any(quote => quote.close == name.comma_inside)
}

fn is_ordinary_name(name: Str) -> Bool {
  var start = name.trim_start_chars(ascii_set("*\"")).trim_prefix("“")
  start.next_char() is some(first) and is_in_word(first) and is_self_contained(name)
}

// An asterisk that ends a page can't open any italics.
fn is_ordinary_mark(marking: Marking) -> Bool {
  if marking.before.is_empty() and ["", "*", "ff."].has(marking.after) { return true }
  locator = "{marking.before}1{marking.after}"
  takes_a_stop(locator) and is_self_contained(locator)
}

// Whether the full stop before a reference would be told from one of the text's own.
fn takes_a_stop(text: Str) -> Bool {
  not ends_in_stop(text)
    and [Text(text), mask_asides(text)].all(it => without_full_stop(", {it}.") == ", {it}")
}

// Whether the text closes all that it opens, and has nothing that would end it or run it on.
fn is_self_contained(text: Str) -> Bool {
  is_paired = if text.has('*') {
    spans(text).all(it => has_only_pairs(it.text))
  } else {
    has_only_pairs(text)
  }

  ending = text.trim_end_chars(ascii_set("*"))
  is_paired
    and not run_on_endings.any(it => ending.ends_with(it))
    and not has_see(text)
    and text.split(',').list()[1..].all(after => skip_closing_marks(after).0.is_empty())
}

// Whether its only signs are brackets or quotes, with none inside another.
fn has_only_pairs(text: Str) -> Bool {
  if text.bytes.skip(0, harmless) == text.size { return true }
  signs = text.char_list().filter(c => {
    not (is_in_word(c)
      or other_harmless.has(c)
      or (u8.of(u32(c)) is some(byte) and harmless.has(byte)))
  })

  signs.chunks(2).all(pair => pairs.has(Text.from_chars(pair)))
}

fn has_see(text: Str) -> Bool {
  lowered = text.lower_ascii()
  lowered.contains("see")
    and unicode.split_where(lowered, c => not is_in_word(c)).any(word => word.ends_with("see"))
}
