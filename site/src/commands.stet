// The keyboard's shortcuts.
import widgets/shortcuts { Command }
import ./atlas
import ./brush { BrushSize, Tool }
import ./desk
import ./drawing/lens { Lens }
import ./hints

pub type Deed = pick(Tool) | smaller | larger | next_lens | undo | redo | back_out | help

pub const all: List<Command<Deed>> = [
  Command { id: :pick(:land), label: "Paint land", keys: "l" },
  Command { id: :pick(:wish), label: "Paint wishes", keys: "w" },
  Command { id: :pick(:lock), label: "Lock or unlock ground", keys: "k" },
  Command { id: :pick(:town), label: "Found a town", keys: "t" },
  Command { id: :pick(:ask), label: "Ask why", keys: "a" },
  Command { id: :smaller, label: "Smaller brush", keys: "[" },
  Command { id: :larger, label: "Larger brush", keys: "]" },
  Command { id: :next_lens, label: "Landscape, rain or warmth", keys: "v" },
  Command { id: :undo, label: "Undo", keys: "mod+z" },
  Command { id: :redo, label: "Redo", keys: "mod+shift+z" },
  Command { id: :back_out, label: "Drop a stroke or a preview", keys: "escape" },
  Command { id: :help, label: "Help", keys: "?" },
]

pub fn run(deed: Deed) {
  match deed {
    :pick(tool) => brush.choose_tool(tool)
    :smaller => brush.choose_size(BrushSize.all[max(Int(brush.size) - 1, 0)])
    :larger => brush.choose_size(BrushSize.all.get(Int(brush.size) + 1) else brush.size)
    :next_lens => desk.look_through(Lens.all[(Int(desk.lens) + 1) % Lens.all.size])
    :undo => if brush.is_painting { brush.cancel() } else { atlas.undo_step() }
    :redo => if not brush.is_painting { atlas.redo_step() }
    :back_out => {
      brush.cancel()
      hints.preview(none)
    }
    :help => desk.show_help(true)
  }
}
