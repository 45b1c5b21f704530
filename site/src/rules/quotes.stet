// The quotation marks, and which of them each job goes by.

// Reading and printing go by the English marks alone. They have to know which end of a title a mark
// is at, and the “ that opens an English title closes a German one.
pub table Quote   | open: Str | close: Str | is_double: Bool {
  curly_double    | "“"       | "”"        | true
  straight_double | "\""      | "\""       | true
  curly_single    | "‘"       | "’"        | false
  straight_single | "'"       | "'"        | false
}

pub const opening_quotes: List<Text> = Quote.all.map(quote => Text(quote.open))
pub const closing_quotes: List<Char> = Quote.all.flat_map(quote => quote.close.char_list())

// Only these always show where a title ends, since a closing single mark may be an apostrophe.
pub const double_quotes: List<Quote> = Quote.all.filter(quote => quote.is_double)

// Filing and capitals only have to pass over a mark, so they know those of other languages too.
const all_marks: List<Char> =
  opening_quotes.join("").char_list() + closing_quotes + "‚„‹›«»".char_list()

pub fn is_quotation_mark(c: Char) -> Bool { all_marks.has(c) }

// Each mark opens a quotation in some language, but the ’ of "’til" is an apostrophe.
pub fn may_open_quotation(c: Char) -> Bool { is_quotation_mark(c) and c != '’' }
