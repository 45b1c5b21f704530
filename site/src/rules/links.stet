// Finds the heading that a typed cross-reference means.
import ./emphasis { without_emphasis }
import ./heading { Heading }
import ./index { Index }
import ./phrase { Target }
import ./word_keys { title_key }

// "See also specific lighthouses" is general: it names a kind of heading, and not any one. These
// are in the order that they're printed, where an "and" has to close the list.
pub type Scope = one_heading | general | general_after_and

// This goes by the wording alone, so it's for a target that isn't in the index.
pub fn scope_of(title: Str) -> Scope {
  words = title.replace("*", "").lower_ascii()
  kind = words.trim_prefix("and ").trim_start().trim_prefix("under ").trim_start()
  if not ["specific ", "individual ", "names of "].any(start => kind.starts_with(start)) {
    return :one_heading
  }

  if words.starts_with("and ") { :general_after_and } else { :general }
}

// Whether this is worded like "under individual lighthouses" or "and under specific fuels".
pub fn is_general_under(title: Str) -> Bool {
  words = title.replace("*", "").lower_ascii()
  words.trim_prefix("and ").trim_start().starts_with("under ") and scope_of(title) != :one_heading
}

// This takes the index as it was pasted, since a heading that's deleted later was a real target.
pub fn general_targets(as_pasted: Index) -> Set<Heading> {
  // A draft that was saved by an earlier version may have such a target without its "under".
  targets = as_pasted.targets()
  shortened = targets
    .filter(target => is_general_under(target.title()))
    .map(target => Heading.parse(target.title().replace_first("under ", "")))
  Set.of((targets + shortened).filter(target => {
    scope_of(target.title()) != :one_heading and not as_pasted.has(Heading.main(target.names[0]))
  }))
}

pub type Directory { by_title: Map<Text, Heading>, by_words: Map<Text, List<Heading>> }

pub fn Directory.new(headings: [Heading]) -> Directory {
  var by_words = headings.group_by(heading => title_key(heading.title()))
  for heading in headings {
    // A reference may leave out a gloss, as in "See Pharos" for "Pharos (Alexandria)".
    if heading.name().contains(" (") {
      title = without_emphasis(heading.title())
      by_words.get_or_insert(title_key(title.cut_last_text(" (").0), []).push(heading)
    }
  }

  Directory { by_title: Map.of(headings, heading => (heading.title(), heading)), by_words }
}

// These are the targets of one entry. One that isn't found is kept as it was typed, to be flagged.
pub fn Directory.resolve(self, targets: [Target]) -> List<Heading> {
  var found = List<Heading>(), has_said_under = false
  for target in targets.flat_map(typed => @parts_of(typed)) {
    typed = @wording(target, has_said_under)
    if is_general_under(typed) { has_said_under = true }
    found.append(@headings_in(typed))
  }

  found
}

// Several targets may share their italics.
fn Directory.parts_of(self, target: Target) -> List<Target> {
  parts = target.parts()
  is_several = parts.size > 1
    and @find(target.words) is none
    and parts.any(part => @find(part.words) is not none or scope_of(part.words) != :one_heading)
  if is_several { parts } else { [target] }
}

// A general target takes the "under" of "See under" into its own words, so that it goes wherever
// the target does. One with "and" is printed last, so it can share that of an earlier one.
fn Directory.wording(self, target: Target, has_said_under: Bool) -> Text {
  Target { words, is_under, .. } = target
  scope = scope_of(words)
  if scope == :one_heading or @find(words) is not none { return target.title() }
  if not is_under or is_general_under(words) or @by_title.has(Heading.parse(words).names[0]) {
    return words
  }

  if scope == :general { return "under {words}" }
  if has_said_under { words } else { words.replace_first(" ", " under ") }
}

// There's more than one if commas were used to separate them.
fn Directory.headings_in(self, typed: Str) -> List<Heading> {
  if @find(typed) is some(heading) { return [heading] }
  words = without_emphasis(typed)
  pieces = words.split(',').list()
  found = pieces.filter_map(piece => @find(piece.trim()))
  if found.size == pieces.size { found } else { [Heading.parse(typed)] }
}

fn Directory.find(self, typed: Str) -> Heading? {
  if @by_title.get(typed) is some(heading) { return heading }
  matches = try @by_words.get(title_key(typed))
  if matches.size == 1 { matches[0] } else { none }
}
