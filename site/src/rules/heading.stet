import json { Json }
import ./emphasis { mask_italics }

// A heading's place in the index: its own name, after the names of the headings above it.
pub data Heading { names: List<Text> } where names.size > 0
Heading is Json

pub fn Heading.main(name: Str) -> Heading { Heading { names: [name] } }

pub fn Heading.child(self, name: Str) -> Heading { Heading { names: @names + [name] } }

// With no parent, this makes a main heading.
pub fn Heading.under(parent: Heading?, name: Str) -> Heading {
  if parent is some(above) { above.child(name) } else { Heading.main(name) }
}

pub fn Heading.renamed(self, name: Str) -> Heading {
  claim result.parent() == @parent() and result.name() == name

  Heading.under(@parent(), name)
}

// Reads "lamps: oil" as the subheading "oil" of "lamps". A colon in italics is part of a title.
pub fn Heading.parse(text: Str) -> Heading {
  var names = List<Text>(), start = 0
  for piece in mask_italics(text).split_text(": ") {
    name = text[start..start + piece.size].trim()
    if names.is_empty() or not name.is_empty() { names.push(name) }
    start += piece.size + 2
  }

  Heading { names }
}

pub fn Heading.title(self) -> Text { @names.join(": ") }

pub fn Heading.name(self) -> Str { @names[@names.size - 1] }

// A main heading has a depth of 0.
pub fn Heading.depth(self) -> Size { @names.size - 1 }

pub fn Heading.parent(self) -> Heading? {
  if @depth() == 0 { none } else { Heading { names: @names[..@depth()] } }
}

// Whether this is the other heading, or is somewhere below it.
pub fn Heading.is_within(self, other: Heading) -> Bool { @names.starts_with(other.names) }

expect Heading.parse("lamps: oil: whale").parent() == Heading.main("lamps").child("oil")

expect Heading.parse("*Jaws: The Revenge*: cast")
  == Heading.main("*Jaws: The Revenge*").child("cast")

expect Heading.parse("C*: arrays") == Heading.main("C*").child("arrays")
expect Heading.parse("") == Heading.main("")
expect Heading.parse("John 3:16").parent() is none
expect Heading.parse("lamps: oil").is_within(Heading.main("lamps"))
expect not Heading.parse("lamps: oil").is_within(Heading.main("lamp"))
