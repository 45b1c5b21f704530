// What has changed since the index was pasted in, for sending back to the indexer.
import extra/diff_view { Diff }
import ../desk
import ../rules/outline { outline, write_index }
import ../rules/reader { parse_index }
import ./words { Locators }

pub view Changes() {
  var shows_tidying = false
  live pasted = desk.draft.pasted
  live original = parse_index(@pasted)
  live dropped = @original.all_pages().without(desk.index.all_pages())
  live tidied = write_index(outline(@original, desk.style), desk.style.elision)
  live before = if @shows_tidying { "{@pasted.trim_end()}\n" } else { @tidied }
  live after = write_index(desk.items, desk.style.elision)

  <div class="tools">
    <label>
      <input type="checkbox" checked={edit @shows_tidying}/>
      "Include what the page sorted, joined and reworded by itself"
    </label>
  </div>
  <div class="changes">
    if @before == @after {
      <p class="all-clear">"Nothing has been changed yet."</p>
    } else {
      if @dropped.is_empty() {
        <p class="audit success">"Every page that was pasted in is still cited, with its mark."</p>
      } else {
        <p class="audit danger">"No longer cited anywhere: "<Locators pages={@dropped}/></p>
      }
      <Diff path="index.txt" before={@before} after={@after} layout={:inline}/>
    }
  </div>
}
