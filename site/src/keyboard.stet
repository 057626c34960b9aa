// Playing with the keys.
import widgets/shortcuts
import ./board { Cell }
import ./chart { Song, Week, week_count }
import ./game
import ./singles { letter_of }
import ./tools { Target }

pub type Command = pencil | strike | hint | undo | redo

pub const commands: List<shortcuts.Command<Command>> = [
  shortcuts.Command { id: Command.pencil, label: "Pencil on or off", keys: "p" },
  shortcuts.Command { id: Command.strike, label: "Strike on or off", keys: "x" },
  shortcuts.Command { id: Command.hint, label: "Hint", keys: "?" },
  shortcuts.Command { id: Command.undo, label: "Undo", keys: "mod+z" },
  shortcuts.Command { id: Command.redo, label: "Redo", keys: "mod+shift+z" },
]

var listener = shortcuts.Listener()

pub fn press_anywhere(event: KeyEvent) {
  if is_unwanted_repeat(event) { return }
  if song_typed(event) is some(song) { return game.pick_up(song) }
  match @listener.press(event, commands) {
    some(:pencil) => game.choose(if game.tool == :pencil { :place } else { :pencil })
    some(:strike) => game.choose(if game.tool == :strike { :place } else { :strike })
    some(:hint) => game.ask_for_hint()
    some(:undo) => game.undo_move()
    some(:redo) => game.redo_move()
    none => return
  }
}

pub fn press_in(target: Target, event: KeyEvent) {
  if has_modifier(event) or is_unwanted_repeat(event) { return }
  match event.key {
    "ArrowLeft" => move_focus(target, -1, 0)
    "ArrowRight" => move_focus(target, 1, 0)
    "ArrowUp" => move_focus(target, 0, -1)
    "ArrowDown" => move_focus(target, 0, 1)
    "Backspace" | "Delete" => game.use(:key, :erase, target)
    else => {
      game.pick_up(song_typed(event) else return)
      game.use(:key, if event.shift { :pencil } else { game.tool }, target)
    }
  }

  event.prevent_default()
  event.stop_propagation()
}

pub fn id_of(target: Target) -> HtmlName {
  match target {
    :square(cell) => "cell-{cell.week + 1}-{cell.position}"
    :tray(week, :ins) => "in-{week + 1}"
    :tray(week, :outs) => "out-{week + 1}"
  }
}

// The focus stops at the edges of the grid.
fn move_focus(from: Target, across: Int, down: Int) {
  for week in 0..week_count {
    row = column_of(week).find(from) else continue
    column = column_of(Week.of(week + across) else return)
    Window.focus(id_of(column.get(row + down) else return))
  }
}

// A week's squares and trays, from the top down.
fn column_of(week: Week) -> List<Target> {
  squares =
    List.filled_by(game.shape.positions, row => Target.square(Cell { week, position: row + 1 }))
  if game.is_solved { return squares }
  squares + [Target.tray(week, :ins), :tray(week, :outs)]
}

fn has_modifier(event: KeyEvent) -> Bool { event.ctrl or event.meta or event.alt }

// A key that's held down counts once, since a second press undoes the first, or clears more. Only
// the arrows, Undo and Redo go on.
fn is_unwanted_repeat(event: KeyEvent) -> Bool {
  event.repeat and not event.key.starts_with("Arrow") and not has_modifier(event)
}

fn song_typed(event: KeyEvent) -> Song? {
  if has_modifier(event) { return none }
  for song in 0..game.shape.songs {
    if event.key.equals_no_case_ascii(letter_of(song)) { return song }
  }

  none
}
