import icons { Icon }
import widgets/shortcuts { Command, Listener }
import widgets/toasts { ToastList }
import widgets/tooltips { Tooltips }
import ./desk { Direction }
import ./rules/alphabet { Alphabet }
import ./rules/style { Style }
import ./views/add_dialog { AddDialog }
import ./views/inspector { Inspector }
import ./views/margin { Margin }
import ./views/masthead { Masthead }
import ./views/outline_tree { OutlineTree }

const commands = [
  Command { id: Direction.back, label: "Undo", keys: "mod+z" },
  Command { id: Direction.forward, label: "Redo", keys: "mod+shift+z" },
]

view Page() {
  var listener = Listener()
  var is_adding = false

  <div
    class="desk"
    on.keydown={if @listener.press(event, commands) is some(direction) { desk.go(direction) }}
  >
    <Masthead/>
    <main>
      <Margin/>
      <section class="paper" aria-label="Index">
        <div class="tools">
          <div class="segmented" role="group" aria-label="Alphabetical order">
            for alphabet in Alphabet.all {
              <button
                aria-pressed={desk.style.alphabet == alphabet}
                on.click={desk.set_style(Style { ..desk.style, alphabet })}
              >
                {alphabet.label}
              </button>
            }
          </div>
          <button class="ghost end" on.click={@is_adding = true}>
            <Icon name={icons.plus}/>"Heading…"
          </button>
          if @is_adding { <AddDialog parent={none} on.close={@is_adding = false}/> }
        </div>
        <OutlineTree/>
        <footer>
          "{desk.items.size.with_noun("entry", "entries")} · {desk.line_count.with_noun("line", "lines")}"
        </footer>
      </section>
      <Inspector/>
    </main>
    <ToastList/>
    <Tooltips/>
  </div>
}
