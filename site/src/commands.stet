// The keyboard's shortcuts.
import page as screen
import widgets/shortcuts { Command }
import ./atlas
import ./brush { BrushSize, Tool }
import ./desk
import ./drawing/lens { Lens }
import ./preview

pub type Deed = pick(Tool) | smaller | larger | next_lens | undo | redo | back_out | help

pub const all: List<Command<Deed>> = [
  Command { id: :pick(:land), label: "Paint land", keys: "l" },
  Command { id: :pick(:wish), label: "Paint wishes", keys: "w" },
  Command { id: :pick(:lock), label: "Lock or unlock ground", keys: "k" },
  Command { id: :pick(:town), label: "Found a town", keys: "t" },
  Command { id: :pick(:ask), label: "Ask why", keys: "a" },
  Command { id: :smaller, label: "Smaller brush", keys: "[" },
  Command { id: :larger, label: "Larger brush", keys: "]" },
  Command { id: :next_lens, label: "Landscape, rain or warmth", keys: "v" },
  Command { id: :undo, label: "Undo", keys: "mod+z" },
  Command { id: :redo, label: "Redo", keys: "mod+shift+z" },
  Command { id: :back_out, label: "Drop a stroke or a preview", keys: "escape" },
  Command { id: :help, label: "Help", keys: "?" },
]

var listener = shortcuts.Listener()

// A text field keeps the keys that edit text, apart from Undo's and Redo's. The browser's own Undo
// knows only of typing, so it would pass over her last change to erase words in some other field.
pub fn press(key: KeyEvent) {
  is_for_history = all.any(it => it.id is :undo | :redo and shortcuts.keys_of(key) == it.keys)
  heard = KeyEvent { ..key, in_text_field: key.in_text_field and not is_for_history }
  if @listener.press(heard, all) is some(deed) { run(deed) }
}

// The browser's own Undo is on its menus too, and gets the keys that are pressed under a dialog,
// where no shortcut works.
pub fn take_over_undo(asked: TextEvent) {
  deed: Deed = match asked.input_type {
    "historyUndo" => :undo
    "historyRedo" => :redo
    else => return
  }

  asked.prevent_default()
  if screen.rect("dialog[open]") is none { run(deed) }
}

fn run(deed: Deed) {
  match deed {
    :pick(tool) => brush.choose_tool(tool)
    :smaller => brush.choose_size(BrushSize.all[max(Int(brush.size) - 1, 0)])
    :larger => brush.choose_size(BrushSize.all.get(Int(brush.size) + 1) else brush.size)
    :next_lens => desk.look_through(Lens.all[(Int(desk.lens) + 1) % Lens.all.size])
    :undo => atlas.undo()
    :redo => atlas.redo()
    :back_out => {
      atlas.drop_stroke()
      preview.show(none)
    }
    :help => desk.show_help(true)
  }
}
