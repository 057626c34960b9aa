// What each tool does to the chart, however it's used. game.stet carries that out.
import ./board { Board, Cell, Mark }
import ./chart { Song, Week }
import ./rulings { Kind, Ruling }

pub type Tool = place | pencil | strike | erase

// The chosen tool, and the record that the player has picked up.
pub data Hand { tool: Tool, held: Song? }

// Each week has a tray for its Ins, and one for its Outs.
pub table Tray | label: Str | kind: Kind {
  ins          | "In"       | :ruled_in
  outs         | "Out"      | :ruled_out
}

// What the player can choose on the chart, and how.
pub type Target = square(cell: Cell) | tray(week: Week, tray: Tray)
pub type Gesture = click | key | drop

pub type Effect = nothing | toggle_held(song: Song) | change(change: Change) | refuse(why: Refusal)

pub type Change =
  | toggle_record(record: Mark)
  | toggle_note(note: Mark)
  | toggle_ruling(ruling: Ruling)
  | erase(cell: Cell)
  | empty_tray(week: Week, tray: Tray)

// Why a try does nothing.
pub type Refusal =
  | empty_hand
  | note_on_record
  | note_for_placed_song(note: Mark)
  | note_on_strike(note: Mark)
  | note_in_out_week(note: Mark)
  | strike_under_record(song: Song)

pub fn effect_of(
  gesture: Gesture,
  hand: Hand,
  target: Target,
  board: Board,
  is_solved: Bool,
) -> Effect {
  // A restored chart isn't changed, but a click still picks a record up, to follow its line.
  if is_solved {
    return if gesture == :click { picking_up(target, board) else :nothing } else { :nothing }
  }

  if gesture == :drop and has_nothing_to_drop(hand, target, board) { return :nothing }
  match (target, hand.tool, hand.held) {
    (:square(cell), :erase, _) => :change(:erase(cell))
    (:tray(week, tray), :erase, _) => :change(:empty_tray(week, tray))
    (_, _, none) => picking_up(target, board) else :refuse(:empty_hand)
    (:square(cell), :place, some(song)) => :change(:toggle_record(Mark { cell, song }))
    (:square(cell), :pencil, some(song)) => pencilling(Mark { cell, song }, board)
    (:square(cell), :strike, some(song)) => striking(Mark { cell, song }, board)
    (:tray(week, tray), _, some(song)) =>
      :change(:toggle_ruling(Ruling { song, week, kind: tray.kind }))
  }
}

// Returns none if the target has no record.
fn picking_up(target: Target, board: Board) -> Effect? {
  :square(cell) = target else return none
  Effect.toggle_held(try board.song_at(cell))
}

// A second click takes a mark off again, but a record that's dropped where it already is stays.
fn has_nothing_to_drop(hand: Hand, target: Target, board: Board) -> Bool {
  song = hand.held else return true
  match target {
    :square(cell) => board.song_at(cell) == song
      or (hand.tool == :pencil and board.notes_at(cell).has(song))
      or (hand.tool == :strike and board.strikes_at(cell).has(song))
    :tray(week, tray) => board.rulings.has(Ruling { song, week, kind: tray.kind })
  }
}

// A note that would be hidden can't be pencilled.
fn pencilling(note: Mark, board: Board) -> Effect {
  if board.song_at(note.cell) is not none { return :refuse(:note_on_record) }
  if not board.has_room_for(note) { return :refuse(:note_for_placed_song(note)) }
  if board.rulings.has(note.strike()) { return :refuse(:note_on_strike(note)) }
  if board.excludes(note) { return :refuse(:note_in_out_week(note)) }
  :change(:toggle_note(note))
}

// Under another song's record, a strike would come and go unseen.
fn striking(mark: Mark, board: Board) -> Effect {
  if board.song_at(mark.cell) is some(song) and song != mark.song {
    return :refuse(:strike_under_record(song))
  }

  :change(:toggle_ruling(mark.strike()))
}

pub fn Change.apply_to(self, edit board: Board) {
  match self {
    :toggle_record(record) => if board.records.has(record) {
      board.erase(record.cell)
    } else {
      board.place(record)
    }
    :toggle_note(note) => board.toggle_note(note)
    :toggle_ruling(ruling) => if board.rulings.has(ruling) {
      board.withdraw(ruling)
    } else {
      board.make(ruling)
    }
    :erase(cell) => board.erase(cell)
    :empty_tray(week, tray) => for song in board.songs_ruled(week, tray.kind) {
      board.withdraw(Ruling { song, week, kind: tray.kind })
    }
  }
}
