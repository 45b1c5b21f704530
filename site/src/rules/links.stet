// Finds the heading that a typed cross-reference means.
import ./cross_references { Target }
import ./emphasis { without_emphasis }
import ./general { General, is_general_under }
import ./heading { Heading }
import ./word_keys { title_key }

pub type Directory { by_title: Map<Text, Heading>, by_words: Map<Text, List<Heading>> }

pub fn Directory.new(headings: [Heading]) -> Directory {
  var by_words = headings.group_by(heading => title_key(heading.title()))
  for heading in headings {
    // A reference may leave out a gloss, as in "See Pharos" for "Pharos (Alexandria)".
    if heading.name().contains(" (") {
      title = without_emphasis(heading.title())
      by_words.get_or_insert(title_key(title.cut_last_text(" (").0), []).push(heading)
    }
  }

  Directory { by_title: Map.of(headings, heading => (heading.title(), heading)), by_words }
}

// These are the targets of one entry. One that isn't found is kept as it was typed, to be flagged.
pub fn Directory.resolve(self, targets: [Target]) -> List<Heading> {
  var found = List<Heading>(), has_said_under = false
  for target in targets.flat_map(typed => @parts_of(typed)) {
    typed = @wording(target, has_said_under)
    if is_general_under(typed) { has_said_under = true }
    found.append(@headings_in(typed))
  }

  found
}

// Several targets may share their italics.
fn Directory.parts_of(self, target: Target) -> List<Target> {
  parts = target.parts()
  is_several = parts.size > 1
    and @find(target.words) is none
    and parts.any(part => @find(part.words) is not none or General.parse(part.words) is not none)
  if is_several { parts } else { [target] }
}

// After "See under", a general target gains the "under", and any other the name of its entry.
fn Directory.wording(self, target: Target, has_said_under: Bool) -> Text {
  Target { words, is_under, .. } = target
  general = General.parse(words) else return target.title()
  if @find(words) is not none { return target.title() }
  if not is_under or @by_title.has(Heading.parse(words).names[0]) { return words }
  general.with_under(words, has_said_under)
}

// There's more than one if commas were used to separate them.
fn Directory.headings_in(self, typed: Str) -> List<Heading> {
  if @find(typed) is some(heading) { return [heading] }
  words = without_emphasis(typed)
  pieces = words.split(',').list()
  found = pieces.filter_map(piece => @find(piece.trim()))
  if found.size == pieces.size { found } else { [Heading.parse(typed)] }
}

fn Directory.find(self, typed: Str) -> Heading? {
  if @by_title.get(typed) is some(heading) { return heading }
  matches = try @by_words.get(title_key(typed))
  if matches.size == 1 { matches[0] } else { none }
}
