import browser
import icons { Icon }
import widgets/menus { Menu, MenuItem }
import widgets/toasts
import ../desk
import ../rules/paragraph { write_index }
import ../rules/rtf { write_rtf }

fn as_text() -> Text { write_index(desk.paragraphs, desk.style.elision) }

action copy_text() {
  skip if running

  if await Clipboard.write(as_text()) {
    toasts.show("Copied the index.", kind: :success)
  } else {
    toasts.show("This browser wouldn't copy it. Download it instead.", kind: :error)
  }
}

pub view ExportMenu() {
  <Menu class="ghost" aria-label="Export">
    view label() {
      <Icon name={icons.download}/><span class="wide-only">"Export"</span>
    }
    <MenuItem on.click={copy_text()}>"Copy as text"</MenuItem>
    <MenuItem on.click={Files.download(File([as_text()], "index.txt"))}>
      "Download as text"
    </MenuItem>
    <MenuItem
      on.click={Files.download(File([write_rtf(desk.paragraphs, desk.style.elision)], "index.rtf"))}
    >
      "Download with italics (RTF)"
    </MenuItem>
  </Menu>
}
