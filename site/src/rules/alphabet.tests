fn is_in_order(alphabet: Alphabet, titles: [Str]) -> Bool {
  headings = titles.map(title => Heading.parse(title))
  alphabet.sort(headings.reversed()) == headings and alphabet.sort(headings) == headings
}

test "the Chicago Manual's list, letter by letter" {
  expect is_in_order(:letter_by_letter, [
    "NEW (Neighbors Ever Watchful)",
    "NEW (Now End War)",
    "New, Arthur",
    "New, Zoe",
    "new-12 compound",
    "newborn",
    "newcomer",
    "New Deal",
    "new economics",
    "newel",
    "New England",
    "“new-fangled notions”",
    "Newfoundland",
    "news, lamentable",
    "News, Networks, and the Arts",
    "newsboy",
    "news conference",
  ])
}

test "the Chicago Manual's list, word by word" {
  expect is_in_order(:word_by_word, [
    "NEW (Neighbors Ever Watchful)",
    "NEW (Now End War)",
    "New, Arthur",
    "New, Zoe",
    "New Deal",
    "new economics",
    "New England",
    "new-12 compound",
    "newborn",
    "newcomer",
    "newel",
    "“new-fangled notions”",
    "Newfoundland",
    "news, lamentable",
    "News, Networks, and the Arts",
    "news conference",
    "newsboy",
  ])
}

test "accents, italics and a leading The don't count, and numbers go by their value" {
  expect is_in_order(each(Alphabet.all), [
    "1914", "Apollo 8", "Apollo 11", "*The Birds*", "ebb", "École", "eddy",
  ])
}

test "kings go by their numbers" {
  kings = ["Louis VIII", "Louis IX, king of France", "Louis XIV"]
  expect is_in_order(:word_by_word, kings + ["Louis Philippe", "Louisiana"])
  expect is_in_order(:letter_by_letter, kings + ["Louisiana", "Louis Philippe"])
  expect is_in_order(each(Alphabet.all), [
    "chest pain", "chest X-ray", "*Henry V*", "Henry IX", "Naipaul, Shiva", "Naipaul, V. S.",
    "vitamin B", "vitamin C",
  ])
}

fn numeral(number: Int) -> Text {
  units = ["", "I", "II", "III", "IV", "V", "VI", "VII", "VIII", "IX"]
  "X".repeat(number / 10) + units[number % 10]
}

test "each numeral up to XXXIX is filed between the numbers on either side of it" {
  pattern = each(
    "Louis #",
    "Louis #, king",
    "Louis #,king",
    "Louis # (king)",
    "*Louis #*",
    "*Louis* #",
    "Louis *#* style",
    "*Louis #*, a play",
    "Paul, John #",
    "André #",
    "kings: of Louis #",
    "Vol. #",
  )
  alphabet = each(Alphabet.all)
  for number in 1..=39 {
    titles = ["{number - 1}", numeral(number), "{number + 1}"].map(it => pattern.replace("#", it))
    expect is_in_order(alphabet, [titles[0], titles[1], titles[2]])
  }
}

test "any other letters are filed as letters" {
  (before, name) = each(
    ("Louis Philippe", "Louis XL"),
    ("Louis Philippe", "Louis xi"),
    ("Louis Philippe", "Louis Xi"),
    ("Louis Philippe", "Louis VIIII"),
    ("Louis Philippe", "Louis V."),
    ("Louis Philippe", "Louis V's wars"),
    ("Naipaul, Shiva", "Naipaul, V S"),
    ("Naipaul, Shiva", "*Naipaul,* V"),
    ("Naipaul, Shiva", "“Naipaul,” V"),
    ("U & U", "U & V"),
    ("Wales", "X"),
    ("Wales", "X chromosome"),
    ("rays: gamma", "rays: X"),
  )
  expect is_in_order(each(Alphabet.all), [before, name])
}

test "a subheading's leading small words don't count, unless that's all it has" {
  expect is_in_order(each(Alphabet.all), [
    "oil: of colza", "oil: price", "oil: in the store", "oil: to", "oil: and whaling",
  ])
}

test "subheadings stay with their own heading when two headings tie" {
  expect is_in_order(each(Alphabet.all), [
    "Turkey", "Turkey: wars", "turkey", "turkey: roast", "turkey oak",
  ])
}

expect is_in_order(each(Alphabet.all), ["?", "1914", "The Birds", "École"])
expect is_in_order(each(Alphabet.all), ["100 days", "20,000 Leagues"])
expect is_in_order(each(Alphabet.all), ["Aachen", "ʿAbbas", "Acre"])

test "numbers go by their value, with or without commas" (a: u32, b: u32) {
  if a == b { return }
  (low, high) = (Int(min(a, b)), Int(max(a, b)))
  (first, second) = (each("{low}", low.with_commas()), each("{high}", high.with_commas()))
  expect is_in_order(each(Alphabet.all), ["army of {first} men", "army of {second} men"])
}

test "no kind of apostrophe changes where a name is filed" {
  mark = each("'", "‘", "’", "ʻ", "ʼ", "ʾ", "ʿ", "ʹ", "\u{02ba}", "′")
  at = each(0..=5)
  name = "Basra"
  expect is_in_order(each(Alphabet.all), ["Basque", "{name[..at]}{mark}{name[at..]}", "Basrah"])
}

// Whether a subheading goes just where a main heading with these words would.
fn is_filed_as(name: Str, words: Str) -> Bool {
  Alphabet.all.all(it => it.name_key(name, 1) == it.name_key(words, 0))
}

test "a title is filed under its first word, apart from an opening The, A or An" {
  marks = each("*#*", "“#”", "\"#\"", "‘#’", "'#'", "«#»", "„#“", "(*#*)", "*“#”*", "“*#*”")
  lead = each("", "on ", "and the ")
  article = each("", "The ", "A ", "an ")
  ending = each("Sea", "Henry V’s Sea")
  for word in small_words.filter(it => not ["a", "an", "the"].has(it)) {
    title = marks.replace("#", "{article}{word} {ending}")
    expect is_filed_as("{lead}{title}", "{word} {ending}")
    expect is_filed_as("{lead}{article}{word} {ending}", ending)
  }
}

test "a small word is passed over just if it's outside the title, or is its opening article" {
  (name, words) = each(
    ("*The A Team*", "A Team"),
    ("*A. J. Cronin*", "A. J. Cronin"),
    ("“*As* we were”", "as we were"),
    ("*As* *You* *Like* *It*", "as you like it"),
    ("*The* *Tempest*", "tempest"),
    ("*in* utero", "in utero"),
    ("“the” in titles", "titles"),
    ("of “the” and “of” words", "of words"),
    ("**in London**", "London"),
    ("(in London)", "London"),
    ("An Lushan", "Lushan"),
    ("in *Hamlet*", "Hamlet"),
    ("to *NSYNC", "NSYNC"),
    ("** ** *In*", "in"),
  )
  expect is_filed_as(name, words)
}

expect is_in_order(each(Alphabet.all), [
  "*A Midsummer Night’s Dream*",
  "*As You Like It*",
  "*Orlando*",
  "*The Tempest*",
  "“To Autumn”",
])
