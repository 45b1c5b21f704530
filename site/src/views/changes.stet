// What has changed since the index was pasted in, for sending back to the indexer.
import extra/diff_view { Diff }
import ../desk
import ../rules/outline { outline, write_index }
import ../rules/reader { parse_index }

pub view Changes() {
  var shows_tidying = false
  live pasted = desk.draft.pasted
  live tidied = write_index(outline(parse_index(@pasted), desk.style), desk.style.elision)
  live before = if @shows_tidying { "{@pasted.trim_end()}\n" } else { @tidied }
  live after = write_index(desk.items, desk.style.elision)

  <div class="tools">
    <label>
      <input type="checkbox" checked={edit @shows_tidying}/>
      "Include what the page sorted, joined and reworded by itself"
    </label>
  </div>
  <div class="changes">
    if @before == @after {
      <p class="all-clear">"Nothing has been changed yet."</p>
    } else {
      <Diff path="index.txt" before={@before} after={@after} layout={:inline}/>
    }
  </div>
}
