// The keyboard's shortcuts.
import widgets/shortcuts { Listener }
import ./brush { Tool }
import ./session
import ./toolbox

type Action = toggle_push | repack | undo | redo | choose(Tool)

const bindings: List<shortcuts.Command<Action>> = [
  shortcuts.Command { id: Action.toggle_push, label: "Push or stop", keys: "p" },
  shortcuts.Command { id: Action.repack, label: "Repack", keys: "r" },
  shortcuts.Command { id: Action.undo, label: "Undo", keys: "mod+z" },
  shortcuts.Command { id: Action.redo, label: "Redo", keys: "mod+shift+z" },
]
  + Tool.all.map(tool => shortcuts.Command {
    id: Action.choose(tool),
    label: tool.label,
    keys: "{Int(tool) + 1}",
  })

var listener = Listener()

pub fn is_undo_or_redo(event: KeyEvent) -> Bool {
  shortcuts.keys_of(event) is some("mod+z" | "mod+shift+z")
}

pub fn press(event: KeyEvent) {
  chosen = @listener.press(event, bindings) else return
  match chosen {
    :toggle_push => session.send(:push(not session.latest.is_pushing))
    :repack => session.send(:repack)
    :undo => session.send(:undo)
    :redo => session.send(:redo)
    :choose(tool) => toolbox.choose_tool(tool)
  }
}
