// The keyboard's shortcuts.
import widgets/shortcuts { Command }
import ./bench { Bench }

pub type Shortcut = cut | move | mend | turn | from_here | hint | cancel | undo | redo

pub const all: List<Command<Shortcut>> = [
  Command { id: :cut, label: "Cut", keys: "c" },
  Command { id: :move, label: "Move", keys: "m" },
  Command { id: :mend, label: "Mend", keys: "n" },
  Command { id: :turn, label: "Turn the chosen piece", keys: "r" },
  Command { id: :from_here, label: "From here", keys: "f" },
  Command { id: :hint, label: "Hint", keys: "h" },
  Command { id: :cancel, label: "Give up a cut or a move", keys: "escape" },
  Command { id: :undo, label: "Undo", keys: "mod+z" },
  Command { id: :redo, label: "Redo", keys: "mod+shift+z" },
]

pub fn run(edit bench: Bench, shortcut: Shortcut, is_sewn: Bool) {
  if is_sewn and shortcut is not :undo | :redo { return }
  match shortcut {
    :cut => bench.choose_tool(:cut)
    :move => bench.choose_tool(:move)
    :mend => bench.choose_tool(:mend)
    :turn => bench.turn()
    :from_here => bench.guide_from_here()
    :hint => bench.show_hint(bench.hint.next())
    :cancel => bench.cancel()
    :undo => bench.undo()
    :redo => bench.redo()
  }
}
