fn is_in_order(alphabet: Alphabet, titles: [Str]) -> Bool {
  headings = titles.map(title => Heading.parse(title))
  alphabet.sort(headings.reversed()) == headings and alphabet.sort(headings) == headings
}

test "the Chicago Manual's list, letter by letter" {
  expect is_in_order(:letter_by_letter, [
    "NEW (Neighbors Ever Watchful)",
    "NEW (Now End War)",
    "New, Arthur",
    "New, Zoe",
    "new-12 compound",
    "newborn",
    "newcomer",
    "New Deal",
    "new economics",
    "newel",
    "New England",
    "“new-fangled notions”",
    "Newfoundland",
    "news, lamentable",
    "News, Networks, and the Arts",
    "newsboy",
    "news conference",
  ])
}

test "the Chicago Manual's list, word by word" {
  expect is_in_order(:word_by_word, [
    "NEW (Neighbors Ever Watchful)",
    "NEW (Now End War)",
    "New, Arthur",
    "New, Zoe",
    "New Deal",
    "new economics",
    "New England",
    "new-12 compound",
    "newborn",
    "newcomer",
    "newel",
    "“new-fangled notions”",
    "Newfoundland",
    "news, lamentable",
    "News, Networks, and the Arts",
    "news conference",
    "newsboy",
  ])
}

test "accents, italics and a leading The don't count, and numbers go by their value" {
  expect is_in_order(each(Alphabet.all), [
    "1914", "Apollo 8", "Apollo 11", "*The Birds*", "ebb", "École", "eddy",
  ])
}

test "kings go by their numbers" {
  kings = ["Louis VIII", "Louis IX, king of France", "Louis XIV"]
  expect is_in_order(:word_by_word, kings + ["Louis Philippe", "Louisiana"])
  expect is_in_order(:letter_by_letter, kings + ["Louisiana", "Louis Philippe"])
  expect is_in_order(each(Alphabet.all), [
    "chest pain", "chest X-ray", "*Henry V*", "Henry IX", "Naipaul, Shiva", "Naipaul, V. S.",
    "vitamin B", "vitamin C",
  ])
}

test "a subheading's leading small words don't count, unless that's all it has" {
  expect is_in_order(each(Alphabet.all), [
    "oil: of colza", "oil: price", "oil: in the store", "oil: to", "oil: and whaling",
  ])
}

test "subheadings stay with their own heading when two headings tie" {
  expect is_in_order(each(Alphabet.all), [
    "Turkey", "Turkey: wars", "turkey", "turkey: roast", "turkey oak",
  ])
}

expect ["École", "The Birds", "1914", "?"].map(name => initial(Heading.main(name)))
  == ["E", "B", "#", "#"]
