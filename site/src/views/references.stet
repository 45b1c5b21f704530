// The cross-references that lead from an entry, and those that lead to it.
import icons { Icon }
import ../desk
import ../edits
import ../rules/heading { Heading }
import ../rules/outline { Item }
import ./heading_picker { HeadingPicker, headings_where }
import ./words { HeadingLink }

pub view References(item: Item) {
  var is_adding = false
  live sources = desk.items.filter(other => other.targets.has(item.heading))

  <div class="references">
    if not item.targets.is_empty() { <h3>{item.see()}</h3> }
    <ul class="outgoing">
      for target in item.targets key target {
        <li>
          <HeadingLink heading={target}/>
          <button
            class="ghost icon small"
            aria-label="Remove the reference to {target.title()}"
            on.click={edits.remove_reference(item.heading, target)}
          >
            <Icon name={icons.x}/>
          </button>
        </li>
      }
    </ul>
    if not @sources.is_empty() { <h3>"Readers are sent here from"</h3> }
    <ul class="incoming">
      for source in @sources { <li><HeadingLink heading={source.heading}/></li> }
    </ul>
    <button on.click={@is_adding = true}>
      <Icon name={icons.signpost}/>"Add a cross-reference…"
    </button>
    if @is_adding {
      <TargetPicker
        source={item.heading}
        on.pick={edits.add_reference(item.heading, value)}
        on.close={@is_adding = false}
      />
    }
  </div>
}

pub view TargetPicker(source: Heading, on.pick: Heading, on.close) {
  <HeadingPicker
    title="Send readers of “{source.title()}” to…"
    choices={headings_where(other => other != source)}
    on.pick={on.pick(value)}
    on.close={on.close()}
  />
}
