// The small roman numerals that number a book's front matter, and its kings.

const numerals: List<(Int, Text)> = [
  (90, "xc"), (50, "l"), (40, "xl"), (10, "x"), (9, "ix"), (5, "v"), (4, "iv"), (1, "i"),
]

// Going further would make page numbers out of "c", "mix" and "div".
const spellings: List<Text> = List.filled_by(99, at => write(at + 1))

pub fn write(number: Int) -> Text {
  var text = "", left = number
  for (value, letters) in numerals {
    text.add(letters.repeat(left / value))
    left %= value
  }

  text
}

pub fn parse(text: Str) -> Int? { spellings.find_where(it => it == text).map(at => at + 1) }

expect [4, 9, 14, 38, 49, 99].map(n => write(n)) == ["iv", "ix", "xiv", "xxxviii", "xlix", "xcix"]
expect parse("xiv") == 14
expect parse("ill") is none and parse("") is none
