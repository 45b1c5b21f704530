// A general reference, such as "See also specific lighthouses", names a kind of heading and not any
// one. Its wording isn't enough to go by, since "specific gravity" may be a heading. So the index
// is asked too, either as it was pasted (`general_as_pasted`) or as it is now (`general_now`).
import ./heading { Heading }
import ./index { Entry, Index }
import ./word_keys { word_key }

const kinds: List<Text> = ["specific ", "individual ", "names of "]

// The words that come before the kind. "and under specific fuels" has both.
pub data General { has_and: Bool, has_under: Bool }

// This goes by the wording alone.
pub fn General.parse(title: Str) -> General? {
  words = title.replace("*", "").lower_ascii()
  after_and = words.trim_prefix("and ").trim_start()
  kind = after_and.trim_prefix("under ").trim_start()
  if not kinds.any(start => kind.starts_with(start)) { return none }
  General { has_and: words.starts_with("and "), has_under: after_and.starts_with("under ") }
}

pub fn is_general_under(title: Str) -> Bool { General.parse(title)?.has_under else false }

// Takes the "under" of "See under" into a target's own words, so that it goes wherever the target
// does. One with "and" is printed last, so it can share that of an earlier one.
pub fn General.with_under(self, words: Str, has_said_under: Bool) -> Text {
  if @has_under or (@has_and and has_said_under) { return words }
  if @has_and { words.replace_first(" ", " under ") } else { "under {words}" }
}

// The targets that aren't flagged as leading nowhere. This takes the index as it was pasted, since
// a heading that's deleted later was a real target, and a reference to it has to be flagged.
pub fn general_as_pasted(as_pasted: Index) -> Set<Heading> {
  // A draft that was saved by an earlier version may have such a target without its "under".
  targets = as_pasted.targets()
  shortened = targets
    .filter(target => is_general_under(target.title()))
    .map(target => Heading.parse(target.title().replace_first("under ", "")))
  Set.of((targets + shortened).filter(target => {
    General.parse(target.title()) is not none and not as_pasted.has(Heading.main(target.names[0]))
  }))
}

// The order of references and the cuts go by the index as it is now, since that's all that its
// reader will see. So a reference whose heading was deleted may be flagged, and yet count as
// general here, which only prints it later or keeps a subheading.
fn general_now(index: Index, target: Heading) -> General? {
  if index.has(target) { none } else { General.parse(target.title()) }
}

// General references are printed after the others, and an "and" has to close the list.
pub fn rank_in_list(index: Index, target: Heading) -> Int {
  general = general_now(index, target) else return 0
  if general.has_and { 2 } else { 1 }
}

// "cost. See under individual lighthouses" points to each subheading that has "cost" in its name.
pub spec fn is_looked_under(index: Index, heading: Heading) -> Bool {
  opaque

  heading.depth() > 0 and index.has(heading) and any source, entry in index.entries {
    has_general_under(index, entry) and word_key(heading.name()).contains(word_key(source.name()))
  }
}

spec fn has_general_under(index: Index, entry: Entry) -> Bool {
  opaque

  any target in entry.targets { is_general_under(target.title()) and not index.has(target) }
}

pub fn looked_under(index: Index) -> List<Heading> {
  claim every heading: Heading { result.has(heading) == is_looked_under(index, heading) }

  topics = topics_looked_for(index)
  if topics.is_empty() { return [] }
  index.entries.keys().filter(heading => heading.depth() > 0 and has_topic(heading, topics))
}

// The word key of each entry that has a general "See under".
fn topics_looked_for(index: Index) -> List<Text> {
  claim every source, entry in index.entries {
    if has_general_under(index, entry) { result.has(word_key(source.name())) }
  }

  claim every topic in result {
    any source, entry in index.entries {
      has_general_under(index, entry) and topic == word_key(source.name())
    }
  }

  var topics = List<Text>()
  for source, entry in index.entries {
    if entry.targets.any(
      target => general_now(index, target) is some(general) and general.has_under
    ) {
      topics.push(word_key(source.name()))
    }
  }

  topics
}

fn has_topic(heading: Heading, topics: [Text]) -> Bool {
  claim result == any topic in topics { word_key(heading.name()).contains(topic) }

  words = word_key(heading.name())
  topics.any(topic => words.contains(topic))
}
