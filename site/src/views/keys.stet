// The keyboard's shortcuts, and the sheet that lists them.
import widgets/dialog
import widgets/shortcuts
import ../state/commands
import ../state/display
import ../state/editor
import ../state/pointer

table Shortcut     | keys: Str     | label: Str {
  lanes_tool       | "l"           | "Outline lanes"
  bands_tool       | "b"           | "Mark bands"
  pan_tool         | "p"           | "Pan"
  straighten       | "s"           | "Straighten"
  next_doubt       | "n"           | "Next doubt"
  previous_lane    | "["           | "Previous lane"
  next_lane        | "]"           | "Next lane"
  lane_left        | ","           | "Move the outline left"
  lane_right       | "."           | "Move the outline right"
  narrower         | "<"           | "Narrow the outline"
  wider            | ">"           | "Widen the outline"
  add_band         | "a"           | "Add a band below"
  band_above       | "k"           | "Band above"
  band_below       | "j"           | "Band below"
  move_up          | "shift+k"     | "Move the band up"
  move_down        | "shift+j"     | "Move the band down"
  toggle_uncertain | "u"           | "Uncertain or certain"
  toggle_failed    | "f"           | "Lane failed or not"
  delete           | "delete"      | "Remove the band"
  backspace        | "backspace"   | "Remove the band"
  cancel           | "escape"      | "Cancel a drag, or deselect"
  undo             | "mod+z"       | "Undo"
  redo             | "mod+shift+z" | "Redo"
  help             | "?"           | "Show these shortcuts"
}

// The keys are checked here and not in the table, since the claims about the whole page can't see
// that a constant is valid.
live all_commands = Shortcut.all.map(it => shortcuts.Command {
  id: it,
  label: it.label,
  keys: shortcuts.Keys.of(it.keys) else panic("it isn't a shortcut"),
})

var listener = shortcuts.Listener()
var shows_help = false

pub fn show_help() { @shows_help = true }

pub fn press(event: KeyEvent) {
  shortcut = @listener.press(event, @all_commands) else return

  // During a drag, it's unclear whether a key is meant for what's held or what was selected before.
  if editor.draft is none { run(shortcut) } else { pointer.cancel() }
}

fn run(shortcut: Shortcut) {
  match shortcut {
    :lanes_tool => pointer.choose(:lanes)
    :bands_tool => pointer.choose(:bands)
    :pan_tool => pointer.choose(:pan)
    :straighten => display.toggle_straightened()
    :next_doubt => commands.select_next_doubt()
    :previous_lane => commands.step_lane(-1)
    :next_lane => commands.step_lane(1)
    :lane_left => commands.nudge_lane(:whole, -1)
    :lane_right => commands.nudge_lane(:whole, 1)
    :narrower => commands.nudge_lane(:right_edge, -1)
    :wider => commands.nudge_lane(:right_edge, 1)
    :add_band => commands.add_mark()
    :band_above => commands.step_mark(-1)
    :band_below => commands.step_mark(1)
    :move_up => commands.nudge_mark(-1)
    :move_down => commands.nudge_mark(1)
    :toggle_uncertain => commands.toggle_uncertain()
    :toggle_failed => commands.toggle_failed()
    :delete | :backspace => commands.remove_mark()
    :cancel => editor.select(none)
    :undo => editor.undo()
    :redo => editor.redo()
    :help => show_help()
  }
}

pub view ShortcutHelp() {
  if @shows_help {
    <dialog.Dialog aria-label="Shortcuts" on.close={@shows_help = false}>
      // The list is long, and would open at its end if the button there had the focus.
      <h2 tabindex="-1" autofocus>"Shortcuts"</h2>
      <shortcuts.Sheet commands={@all_commands.filter(command => command.id != :backspace)}/>
      <footer><button on.click={@shows_help = false}>"Done"</button></footer>
    </dialog.Dialog>
  }
}
