// The queries, each on a slip with the buttons that would settle it.
import icons { Icon }
import ../desk
import ../edits
import ../rules/guesses { guess_target }
import ../rules/heading { Heading }
import ../rules/hidden_pages { may_be_a_page }
import ../rules/locators { write_pages }
import ../rules/queries { Query }
import ../rules/twins { Twin }
import ./divide_dialog { DivideDialog }
import ./references { TargetPicker }
import ./words { HeadingLink, Locators, Ranges, Words }

const batch_size = 25

pub view QueryList() {
  var shown = batch_size

  <div class="slips" tabindex="-1">
    for query in desk.queries.first_items(@shown) key query { <Slip query={query}/> }
    if desk.queries.size > @shown {
      <button on.click={@shown += batch_size}>
        "Show more ({desk.queries.size - @shown} to go)"
      </button>
    }
    if desk.queries.is_empty() {
      <p class="all-clear"><Icon name={icons.circle_check}/>"No queries are left."</p>
    }
    if desk.standing_count > 0 {
      <button class="link hint" on.click={edits.reopen_queries()}>
        "Reopen {desk.standing_count} that you let stand"
      </button>
    }
  </div>
}

view Slip(query: Query) {
  kind = query.kind()

  <article
    class="slip"
    class.fault={kind.is_fault}
    class.current={desk.selected is some(heading) and query.headings().has(heading)}
  >
    <header>
      <h3>{kind.label}</h3>
      <button class="ghost small stet" data-tip="Let it stand" on.click={edits.let_stand(query)}>
        "stet"
      </button>
    </header>
    match query {
      :missing(source, target) => {
        <p>
          <HeadingLink heading={source}/>
          " sends readers to "
          <HeadingLink heading={target}/>
          ", which isn't in the index."
        </p>
        <Repoint
          source={source}
          target={target}
          better={guess_target(desk.items, source, target).map(guess => [guess].list()) else []}
        />
      }
      :dead_end(source, target) => {
        <p>
          <HeadingLink heading={source}/>
          " sends readers to "
          <HeadingLink heading={target}/>
          ", which never gets them to a page."
        </p>
        <Repoint source={source} target={target}/>
      }
      :detour(source, target, ends) => {
        <p>
          <HeadingLink heading={source}/>
          " sends readers to "
          <HeadingLink heading={target}/>
          ", which only sends them on."
        </p>
        <Repoint source={source} target={target} better={ends}/>
      }
      :circle(stops) => <Circle stops={stops}/>
      :filed_twice(first, second) => for twin in [first, second].sorted_by(
        it => it.lacks.is_empty()
      )
          key twin.heading {
        <TwinPages twin={twin}/>
      }
      :long_string(heading, count) => <LongString heading={heading} count={count}/>
      :odd_pages(heading, pages) => <p>
        <HeadingLink heading={heading}/>" cites "<Locators pages={pages}/>", which may be a slip."
      </p>
      :pages_in_name(heading) => <p>
        <HeadingLink heading={heading}/>
        if may_be_a_page(heading) {
          " may be a page that ran over from the line above. If so, move it to that entry's pages."
        } else {
          " seems to have page numbers in its name. Move them to its pages."
        }
      </p>
      :out_of_order(heading, disorder) => <p>
        <HeadingLink heading={heading}/>
        " has pages that were pasted "
        if disorder.pasted_under != heading {
          "under “"<Words text={disorder.pasted_under.title()}/>"” "
        }
        "as "<Ranges ranges={disorder.ranges}/>". One may be a slip, or not a page."
      </p>
      :empty(heading) => {
        <p><HeadingLink heading={heading}/>" has no pages, subheadings or references."</p>
        <footer>
          <button class="small" on.click={edits.delete(heading)}>"Delete the heading"</button>
        </footer>
      }
    }
  </article>
}

// The ways to mend a reference, beginning with better targets if any are known.
view Repoint(source: Heading, target: Heading, better: [Heading] = []) {
  var is_picking = false

  <footer>
    if not better.is_empty() {
      <button class="small" on.click={edits.repoint(source, target, better)}>
        <span>"Point to “"<Words text={better.map(it => it.title()).join("; ")}/>"”"</span>
      </button>
    }
    <button class="small" on.click={@is_picking = true}>"Repoint…"</button>
    <button class="small" on.click={edits.remove_reference(source, target)}>"Remove"</button>
    if @is_picking {
      <TargetPicker
        source={source}
        on.pick={edits.repoint(source, target, [value])}
        on.close={@is_picking = false}
      />
    }
  </footer>
}

view Circle(stops: [Heading]) {
  route = stops + stops[..1]

  <p class="route">
    for at, stop in route key at {
      if at > 0 { " → " }
      <HeadingLink heading={stop}/>
    }
  </p>
  if closing_reference(route) is some((source, target)) {
    <p class="muted">"Break it at the reference from “"<Words text={source.title()}/>"”:"</p>
    <Repoint source={source} target={target}/>
  }
}

// The last step may only be from a heading down to its subheading, which isn't a reference.
fn closing_reference(route: [Heading]) -> (Heading, Heading)? {
  for at in reverse 1..route.size {
    if desk.index.entries.get(route[at - 1]) is some(entry) and entry.targets.has(route[at]) {
      return (route[at - 1], route[at])
    }
  }

  none
}

view LongString(heading: Heading, count: Int) {
  var is_dividing = false

  <p><HeadingLink heading={heading}/>" lists {count} places, with nothing to tell them apart."</p>
  <footer><button class="small" on.click={@is_dividing = true}>"Divide…"</button></footer>
  if @is_dividing {
    <DivideDialog heading={heading} on.close={@is_dividing = false}/>
  }
}

view TwinPages(twin: Twin) {
  <div class="twin">
    <p>
      if twin.lacks.is_empty() {
        "Compare "<HeadingLink heading={twin.heading}/>"."
      } else {
        <HeadingLink heading={twin.heading}/>" lacks "<Locators pages={twin.lacks}/>"."
      }
    </p>
    if not twin.lacks.is_empty() {
      <button
        class="small"
        aria-label="Add {write_pages(twin.lacks, :full)} to {twin.heading.title()}"
        on.click={edits.add_pages(twin.heading, twin.remedy)}
      >
        "Add"
      </button>
    }
  </div>
}
