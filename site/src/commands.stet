// What each command does, and when it may. The keys and the buttons both come here.
import widgets/shortcuts
import ./bench { Bench, Tool }

pub type Command = choose(Tool) | turn | from_here | hint | cancel | undo | redo | start_over

// "Start over" has no key.
pub const keyed: List<shortcuts.Command<Command>> = [
  shortcuts.Command { id: :choose(:cut), label: "Cut", keys: "c" },
  shortcuts.Command { id: :choose(:move), label: "Move", keys: "m" },
  shortcuts.Command { id: :choose(:mend), label: "Mend", keys: "n" },
  shortcuts.Command { id: :turn, label: "Turn the chosen piece", keys: "r" },
  shortcuts.Command { id: :from_here, label: "From here", keys: "f" },
  shortcuts.Command { id: :hint, label: "Hint", keys: "h" },
  shortcuts.Command { id: :cancel, label: "Give up a cut or a move", keys: "escape" },
  shortcuts.Command { id: :undo, label: "Undo", keys: "mod+z" },
  shortcuts.Command { id: :redo, label: "Redo", keys: "mod+shift+z" },
]

fn is_allowed(command: Command, is_sewn: Bool) -> Bool {
  not is_sewn or command is :undo | :redo | :start_over
}

// Whether the command's button is on. Its key doesn't ask this, since a command that has nothing
// else to do may still give up a drag.
pub fn is_on(bench: Bench, command: Command, is_sewn: Bool, can_guide: Bool) -> Bool {
  is_allowed(command, is_sewn) and match command {
    :choose(_) | :hint | :cancel => true
    :turn => bench.can_turn()
    :from_here => can_guide
    :undo => bench.history.can_undo()
    :redo => bench.history.can_redo()
    :start_over => not bench.is_untouched()
  }
}

pub fn run(edit bench: Bench, command: Command, is_sewn: Bool) {
  if not is_allowed(command, is_sewn) { return }
  match command {
    :choose(tool) => bench.choose_tool(tool)
    :turn => bench.turn()
    :from_here => bench.guide_from_here()
    :hint => bench.show_hint(bench.hint.next())
    :cancel => bench.cancel()
    :undo => bench.undo()
    :redo => bench.redo()
    :start_over => bench.start_over()
  }
}
