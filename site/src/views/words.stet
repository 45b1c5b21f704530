// Draws an index's words, with their italics and bold.
import ../desk
import ../rules/emphasis { Span, spans, spans_of_each }
import ../rules/locators { in_printed_order, range_pieces }
import ../rules/outline { Item }
import ../rules/pages { Pages, Range }
import ../rules/heading { Heading }

pub view Words(text: Str) { <Spans pieces={spans(text)}/> }

pub view Spans(pieces: [Span]) {
  for at, span in pieces key at {
    match span.face {
      :plain => "{span.text}"
      :italic => <i>{span.text}</i>
      :bold => <b>{span.text}</b>
    }
  }
}

pub view Locators(pages: Pages) { <Ranges ranges={in_printed_order(pages)}/> }

pub view Ranges(ranges: [Range]) {
  <span class="locators">
    <Spans pieces={spans_of_each(range_pieces(ranges, desk.style.elision))}/>
  </span>
}

pub view EntryWords(item: Item) {
  (name, gap) = item.before_pages()

  <span class="entry">
    <span class="name" class.main={item.heading.depth() == 0}>
      <Words text={name}/>
    </span>
    if not item.pages.is_empty() { "{gap}"<Locators pages={item.pages}/> }
    if not item.targets.is_empty() {
      "{item.stop()} "<i>{item.see()}</i>" "
      <span class="targets">
        <Spans pieces={spans_of_each(item.target_pieces())}/>
      </span>
    }
  </span>
}

// Goes to a heading, or is struck out if there's no such heading. A general reference is plain.
pub view HeadingLink(heading: Heading) {
  if desk.index.has(heading) {
    <button class="link heading" on.click={desk.select(heading)}>
      <Words text={heading.title()}/>
    </button>
  } else if desk.general.has(heading) {
    <span class="heading"><Words text={heading.title()}/></span>
  } else {
    <s class="heading"><Words text={heading.title()}/></s>
  }
}
