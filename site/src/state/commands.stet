// The keyboard's shortcuts.
import widgets/shortcuts { Command, Listener }
import ../rules/chart { Kind }
import ./gesture
import ./selection
import ./tools { Tool }
import ./work

type Action = undo | redo | cancel | choose_tool(Tool) | choose_kind(Kind)

const commands = list_commands()

fn list_commands() -> List<Command<Action>> {
  var listed: List<Command<Action>> = [
    Command { id: :undo, label: "Undo", keys: "mod+z" },
    Command { id: :redo, label: "Redo", keys: "mod+shift+z" },
    Command { id: :redo, label: "Redo", keys: "mod+y" },
    Command { id: :cancel, label: "Cancel", keys: "escape" },
  ]
  for tool in Tool.all {
    listed.push(Command { id: :choose_tool(tool), label: tool.title, keys: tool.shortcut })
  }

  for kind in Kind.all {
    listed.push(Command { id: :choose_kind(kind), label: kind.title, keys: "{Int(kind) + 1}" })
  }

  listed
}

var listener = Listener()

pub fn press(event: KeyEvent) {
  chosen = @listener.press(event, commands) else return
  if chosen is :undo | :redo | :cancel { gesture.cancel() }
  match chosen {
    :undo => work.undo()
    :redo => work.redo()
    :cancel => selection.drop()
    :choose_tool(tool) => tools.choose_tool(tool)
    :choose_kind(kind) => tools.choose_kind(kind)
  }
}
