import widgets/shortcuts { Command, Listener }
import widgets/toasts { ToastList }
import widgets/tooltips { Tooltips }
import ./desk { Direction }
import ./views/inspector { Inspector }
import ./views/margin { Margin }
import ./views/masthead { Masthead }
import ./views/paper { Paper }

const commands = [
  Command { id: Direction.back, label: "Undo", keys: "mod+z" },
  Command { id: Direction.forward, label: "Redo", keys: "mod+shift+z" },
]

view Page() {
  var listener = Listener()

  <div
    class="desk"
    on.keydown={if @listener.press(event, commands) is some(direction) { desk.go(direction) }}
  >
    <Masthead/>
    <main>
      <Margin/>
      <Paper/>
      <Inspector/>
    </main>
    <ToastList/>
    <Tooltips/>
  </div>
}
