// Takes in a new index, and shows how it will be read before it replaces the one on the desk.
import uploads
import extra/code_view { CodeField }
import widgets/dialog { AlertDialog }
import ../desk
import ../rules/clipboard { with_formatting }
import ../rules/draft { Draft }
import ../rules/outline { outline }
import ../rules/reader { Separator, guess_separator }
import ../sample { sample_text }
import ./words { EntryWords }

const preview_size = 200

const example = """
  lamps, 68-80, *72*. See also fuel
    oil for, 75-7, 76f
    wicks, 74
  lanterns. See lamps
  """

// A field has no carriage returns, and its caret is counted without them.
fn as_in_field(text: Str) -> Text { text.replace("\r\n", "\n").replace("\r", "\n") }

pub view PasteDialog(on.close) {
  var text = ""
  var is_unreadable = false
  var chosen: Separator? = none
  live separator = @chosen else guess_separator(@text)
  live draft = Draft(@text, separator: @separator)
  live items = outline(@draft.index, desk.style)
  live size = @items.size.with_noun("entry", "entries")

  action open_file(file: File) {
    restart if running

    contents = await Files.read_text(file)
    @is_unreadable = contents is none
    @text = as_in_field(contents else @text)
  }

  fn paste(event: TextEvent) {
    plain = as_in_field(event.text)
    marked = with_formatting(plain, event.html)
    if marked == plain { return }
    (start, end) = event.selection else return
    event.prevent_default()
    before_caret = @text[..start] + marked
    @text = before_caret + @text[end..]
    Window.place_caret("pasted", before_caret)
  }

  fn begin() {
    desk.commit(@draft, "Read {@size}.")
    desk.select(none)
    on.close()
  }

  // A stray click outside would lose the text, so this is the kind of dialog that ignores one.
  <AlertDialog aria-label="Paste an index" class="paste" on.close={on.close()}>
    <h2>"Paste an index"</h2>
    <p class="muted">
      "Subheadings can be indented, dashed or run in. Mark illustrations as you like: *45* for italics, 45f, 45t or plate 3. Tab indents, so press Escape and then Tab to move on."
    </p>
    <div class="row reading">
      "Before the first page"
      <div class="segmented" role="group" aria-label="Before the first page">
        for choice in Separator.all {
          <button aria-pressed={@separator == choice} on.click={@chosen = choice}>
            {choice.label}
          </button>
        }
      </div>
      <span class="muted">
        match @separator {
          :comma => "“Apollo 11, 20” is Apollo 11, on page 20."
          :space => "“fog 11, 20” is fog, on pages 11 and 20."
        }
      </span>
    </div>
    <div class="halves">
      // Escape frees the Tab key here, so it mustn't close the dialog too.
      <CodeField
        id="pasted"
        on.paste={paste(event)}
        on.keydown.escape={event.prevent_default()}
        aria-label="Text of the index"
        value={edit @text}
        placeholder={example}
        autofocus
      />
      <section class="preview" aria-label="How it reads" tabindex="0">
        for item in @items.first_items(preview_size) {
          <p style.padding-left="{item.heading.depth()}em"><EntryWords item={item}/></p>
        }
        if @items.is_empty() {
          <p class="muted">"Your index will show here, as it has been read."</p>
        }
        if @items.size > preview_size {
          <p class="muted">"… and {@items.size - preview_size} more"</p>
        }
      </section>
    </div>
    if @is_unreadable {
      <p role="alert" class="danger">
        "That file isn't plain UTF-8 text. Open it, copy the index and paste it here."
      </p>
    }
    <footer class="row">
      <uploads.FileButton
        accept=".txt,.md,text/plain"
        multiple={false}
        on.files={for file in value { open_file(file) }}
      >
        "Open a text file"
      </uploads.FileButton>
      <button class="ghost" on.click={@text = sample_text}>"Use the sample"</button>
      <button class="end" on.click={on.close()}>"Cancel"</button>
      <button class="primary" disabled={@items.is_empty()} on.click={begin()}>
        "Check {@size}"
      </button>
    </footer>
  </AlertDialog>
}
