import widgets/shortcuts { Command, Listener }
import widgets/toasts { ToastList }
import widgets/tooltips { Tooltips }
import ./desk { Direction }
import ./rules/cuts { make_cuts }
import ./rules/draft { Draft }
import ./rules/index { Index }
import ./rules/moves { divide }
import ./rules/reader { parse_index }
import ./views/inspector { Inspector }
import ./views/margin { Margin }
import ./views/masthead { Masthead }
import ./views/paper { Paper }

// Once an index has been read, no handler can change it but by a rule that has claims.
claim never uses Index.new except [parse_index, Draft.refiled, make_cuts]

claim never uses Index.file except [
  parse_index,
  Draft.refiled,
  Draft.with_added,
  Draft.repointed,
  divide,
  make_cuts,
]

claim never uses Index.replace except [Draft.revised, divide]
claim never uses Index.remove_target except [Draft.repointed]
claim never uses Index.delete except [Draft.without]

const commands = [
  Command { id: Direction.back, label: "Undo", keys: "mod+z" },
  Command { id: Direction.forward, label: "Redo", keys: "mod+shift+z" },
]

view Page() {
  var listener = Listener()

  <div
    class="desk"
    on.keydown={if @listener.press(event, commands) is some(direction) { desk.go(direction) }}
  >
    <Masthead/>
    <main>
      <Margin/>
      <Paper/>
      <Inspector/>
    </main>
    <ToastList/>
    <Tooltips/>
  </div>
}
