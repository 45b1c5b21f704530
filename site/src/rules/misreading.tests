import ./heading { Heading }
import ./helpers { arranged, read_index }
import ./index { Entry }
import ./style { Style }

// The added headings are as a card would make them.
fn reasons(text: Str, added: [Text] = []) -> List<Text> {
  var index = read_index(text)
  for title in added { index.file(Heading.parse(title), Entry {}) }
  arranged(index, Style { layout: :run_in }).misread.map(paragraph => explain(paragraph, :full))
}

expect reasons("Boeing, 3|  707, 45|  history, 9") == ["“707” would be read as a page."]
expect reasons("France|  Paris, 4") == ["“France: Paris” would be read as one name."]

expect reasons("lamps, 3. See also fuel|  gas, 4|  oil")
  == ["Its reference would seem to be that of “oil”."]

expect reasons("notes, 3|  gas (first, 4|  oil) second, 5")
  == ["Its punctuation, or a “see” in a name, would be read in another way."]

expect reasons("lamps, 3|towers, 2", added: ["lamps: oil;"])
  == ["Punctuation or a “see” at one end of a line may run it together with another."]
