// Headings for a test's parameters. With so few names, they collide and point at each other often.
import ./model { Names }

pub type Pick = first | second | third

pub data Place { main: Pick, sub: Pick? }

const letters: List<Text> = ["a", "b", "d"]

// `words` has a name for each pick.
pub fn Place.names(self, words: [Text] = letters) -> Names {
  [some(@main), @sub].filter_map(pick => pick.map(it => words[Int(it)]))
}

pub fn Place.title(self) -> Text { @names().join(": ") }
