// The margin beside the index, which has the queries or the cuts.
import widgets/tabs { Panel, Tabs }
import ../desk { Concern }
import ./length_panel { LengthPanel }
import ./query_list { QueryList }

pub view Margin() {
  <aside class="margin" aria-label="Checks">
    <Tabs
      id="concerns"
      aria-label="Checks"
      items={Concern.all}
      selected={desk.concern}
      on.select={desk.attend_to(value)}
    >
      view label(concern) {
        match concern {
          :queries => {
            "Queries "
            if not desk.queries.is_empty() { <span class="flag fault">{desk.queries.size}</span> }
          }
          :length => {
            "Length "
            if desk.excess > 0 { <span class="flag fault">"{desk.excess} over"</span> }
          }
        }
      }
    </Tabs>
    <Panel id="concerns">
      match desk.concern {
        :queries => <QueryList/>
        :length => <LengthPanel/>
      }
    </Panel>
  </aside>
}
