// What has changed since the index was pasted in, for sending back to the indexer.
import extra/diff_view { Diff }
import ../desk
import ../rules/audit { Audit }
import ../rules/outline { outline }
import ../rules/paragraph { indented, write_index }
import ./words { Locators }

pub view Changes() {
  var shows_tidying = false
  live tidied = write_index(indented(outline(desk.original, desk.style)), desk.style.elision)
  live before = if @shows_tidying { "{desk.pasted.trim_end()}\n" } else { @tidied }
  live after = write_index(indented(desk.items), desk.style.elision)
  live audit = Audit(desk.pasted, desk.original, @after, desk.index)

  <div class="tools">
    <label>
      <input type="checkbox" checked={edit @shows_tidying}/>
      "Include what the page sorted, joined and reworded by itself"
    </label>
  </div>
  <div class="changes">
    if not @audit.dropped.is_empty() {
      <p class="audit danger">"No longer cited anywhere: "<Locators pages={@audit.dropped}/></p>
    }
    if not @audit.vanished.is_empty() {
      <p class="audit warning">
        "Pasted in, not read as pages, and now gone: "<Locators pages={@audit.vanished}/>
      </p>
    }
    if not @audit.unpasted.is_empty() {
      <p class="audit warning">
        "Numbers that weren't pasted in: "<Locators pages={@audit.unpasted}/>
      </p>
    }
    if @before == @after {
      <p class="all-clear">"Nothing has been changed yet."</p>
    } else {
      if @audit.dropped.is_empty() and @audit.vanished.is_empty() {
        <p class="audit success">"Every page that was read is still cited, with its mark."</p>
      }
      <Diff path="index.txt" before={@before} after={@after} layout={:inline}/>
    }
  </div>
}
