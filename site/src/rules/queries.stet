// The queries that a checker would raise with the indexer.
import json { Json }
import ./heading { Heading }
import ./hidden_pages { has_pages_in_name }
import ./index { Disorder }
import ./locators { is_usual }
import ./outline { Item }
import ./pages { Pages }
import ./style { Style }
import ./survey { Survey }
import ./trails { follow }
import ./twins { Twin, find_mismatches }

pub type Query =
  | missing(source: Heading, target: Heading)
  | dead_end(source: Heading, target: Heading)
  | circle(stops: List<Heading>)
  | detour(source: Heading, target: Heading, ends: List<Heading>)
  | filed_twice(first: Twin, second: Twin)
  | long_string(heading: Heading, count: Int)
  | odd_pages(heading: Heading, pages: Pages)
  | pages_in_name(heading: Heading)
  | empty(heading: Heading)
  | out_of_order(heading: Heading, disorder: Disorder)

Query is Json

// These are in the order that they're listed. A fault strands a reader, and the rest only slow one.
pub table Kind | label: Str      | is_fault: Bool {
  circle       | "Circular"      | true
  nowhere      | "Leads nowhere" | true
  filed_twice  | "Filed twice"   | false
  long_string  | "Long string"   | false
  detour       | "Detour"        | false
  odd_pages    | "Odd pages"     | false
  out_of_order | "Out of order"  | false
  empty        | "No pages"      | false
}

pub fn Query.kind(self) -> Kind {
  match self {
    :missing(_, _) | :dead_end(_, _) => :nowhere
    :circle(_) => :circle
    :detour(_, _, _) => :detour
    :filed_twice(_, _) => :filed_twice
    :long_string(_, _) => :long_string
    :odd_pages(_, _) | :pages_in_name(_) => :odd_pages
    :out_of_order(_, _) => :out_of_order
    :empty(_) => :empty
  }
}

// The entries that get a mark in the margin.
pub fn Query.headings(self) -> List<Heading> {
  match self {
    :missing(source, _) | :dead_end(source, _) | :detour(source, _, _) => [source]
    :circle(stops) => stops
    :filed_twice(first, second) => [first.heading, second.heading]
    :long_string(heading, _)
      | :odd_pages(heading, _)
      | :pages_in_name(heading)
      | :out_of_order(heading, _)
      | :empty(heading) => [heading]
  }
}

// The `general` targets aren't expected to be in the index.
pub fn find_queries(
  survey: Survey,
  items: [Item],
  style: Style,
  general: Set<Heading> = Set(),
) -> List<Query> {
  mismatches = find_mismatches(survey, items.map(item => item.heading))
  var queries = Set.of(mismatches.map(((first, second)) => Query.filed_twice(first, second)))
  is_long_book = survey.index.is_long_book()
  for item in items {
    queries.extend(page_queries(item, style, is_long_book))
    disorders = survey.index.entries[item.heading].disorders
    queries.extend(disorders.map(disorder => Query.out_of_order(item.heading, disorder)))
    queries.extend(
      item.targets.filter_map(target => reference_query(survey, item.heading, target, general))
    )
  }

  queries.into_list().sorted_by(query => Int(query.kind()))
}

fn page_queries(item: Item, style: Style, is_long_book: Bool) -> List<Query> {
  var queries = List<Query>()
  count = item.pages.count()
  if count > style.longest_string { queries.push(:long_string(item.heading, count)) }

  odd = item.pages.ranges.filter(range => not is_usual(range.marking))
  if not odd.is_empty() { queries.push(:odd_pages(item.heading, Pages.of(odd))) }

  if has_pages_in_name(item.heading, is_long_book) {
    queries.push(:pages_in_name(item.heading))
  } else if count == 0 and item.targets.is_empty() and item.subheading_count == 0 {
    queries.push(:empty(item.heading))
  }

  queries
}

fn reference_query(
  survey: Survey,
  source: Heading,
  target: Heading,
  general: Set<Heading>,
) -> Query? {
  match follow(survey, source, target) {
    :sound => none
    :missing => if general.has(target) { none } else { :missing(source, target) }
    :dead_end => :dead_end(source, target)
    :detour(ends) => :detour(source, target, ends)
    :circle(stops) => :circle(from_first_stop(stops))
  }
}

// A circle is found from each of its stops. Starting them all at the same one makes them equal.
fn from_first_stop(take stops: List<Heading>) -> List<Heading> {
  first = stops.find_min_by(stop => stop.title()) else 0
  stops.rotate_left(first)
  stops
}
