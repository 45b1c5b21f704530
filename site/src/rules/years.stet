// A number of four digits may be a year in a name, as in "Great Storm, 1703", or a long book's
// page. The page tells which twice, and by different rules:
//
// - The reader has to choose before it knows which numbers are pages, so it waits for a sure sign:
//   a high number after another page (`Habits.reads_years_as_pages`). That's settled at the paste.
// - The queries and the cuts ask afterward whether the reader may have been wrong, so any high page
//   that's cited is enough (`Index.is_long_book`). That changes as the index is edited.

// A number below this is never taken for a year. The claims spell it out for themselves, so that a
// slip here can't hide.
pub const first_year = 1000

pub const last_year = 2100

pub fn may_be_a_year(number: Int) -> Bool { first_year <= number <= last_year }
