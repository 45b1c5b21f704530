// The bar along the top, with what applies to the whole index.
import icons { Icon }
import ../desk
import ./export_menu { ExportMenu }
import ./house_style { HouseStyle }
import ./paste_dialog { PasteDialog }

pub view Masthead() {
  var is_pasting = false

  <header class="masthead">
    <h1><Icon name={icons.book_open_text}/>"Back of the Book"</h1>
    <button
      class="ghost icon end"
      aria-label="Undo"
      data-tip="Undo"
      disabled={not desk.history.can_undo()}
      on.click={desk.go(:back)}
    >
      <Icon name={icons.undo_2}/>
    </button>
    <button
      class="ghost icon"
      aria-label="Redo"
      data-tip="Redo"
      disabled={not desk.history.can_redo()}
      on.click={desk.go(:forward)}
    >
      <Icon name={icons.redo_2}/>
    </button>
    <HouseStyle/>
    <ExportMenu/>
    <button class="primary" aria-label="Paste an index" on.click={@is_pasting = true}>
      <Icon name={icons.clipboard_paste}/><span class="wide-only">"Paste an index"</span>
    </button>
    if @is_pasting { <PasteDialog on.close={@is_pasting = false}/> }
  </header>
}
