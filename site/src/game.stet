// The game that's being played.
import extra/undo
import widgets/dialog
import ./board { Board, Cell, Mark }
import ./chart { Song, Week }
import ./climbs { climbs_to_salute }
import ./comebacks { comebacks_on }
import ./face_value
import ./head_count
import ./hints { Hint, find_hint }
import ./maker { make_puzzle }
import ./rulings { Kind, Ruling }
import ./shelf
import ./singles { singles_on }
import ./tapes { Tape }

pub type Tool = pen | pencil | strike | eraser

// What the player can choose on the chart. Each week has a tray for its Ins, and one for its Outs.
pub type Target = square(cell: Cell) | tray(week: Week, kind: Kind)

// All that the coach remembers. It's about the records and rulings as they stand, so it starts
// afresh when one of them changes, and with each new hint.
data Coaching {
  hint: Hint? = none,
  // The rulings that a hint has just made.
  revealed: List<Ruling> = [],
  // Why the player's last try did nothing.
  notice: Text? = none,
}

// The record that the player has picked up.
pub var held: Song? = none
var is_dragging = false
pub var tool = Tool.pen
pub var history = undo.History<Board>.new()
var coaching = Coaching {}

// The tape and the chart that the history and the coaching are about.
var last_seen: (Tape, Board)? = none

pub live hint = @coaching.hint
pub live revealed = @coaching.revealed
pub live notice = @coaching.notice

pub live tape = shelf.tape
pub live puzzle = make_puzzle(@tape)
pub live shape = @puzzle.shape()
pub live singles = singles_on(@tape)

pub live board = shelf.board_for(@puzzle.answer)
pub live verdicts = head_count.verdicts_on(@board, @shape, @puzzle.clues)
pub live comebacks = comebacks_on(@board, @shape)
pub live clashes = @board.rulings.filter(ruling => face_value.is_clash(@board, @shape, ruling))
pub live is_solved = @board.shows(@puzzle.answer)
pub live saluted = climbs_to_salute(@board, @puzzle.answer)

// The index of the remark that the hint rests on.
pub live cited = @puzzle.clues.find_where(clue => clue.remark == @hint?.cited())

task change_tape {
  restart on @tape

  @held = none
  @tool = :pen
}

// Undo mustn't bring back another tape's chart, or take back what was done in another tab.
task forget_moves {
  restart on @tape, @board

  if @last_seen == (@tape, @board) { return }
  @last_seen = (@tape, @board)
  @history.clear()
  @coaching = Coaching {}
}

pub fn title_of(song: Song) -> Text { @singles[song].title }

pub fn toggle_held(song: Song) {
  if @held == song and @tool != :eraser { @held = none } else { pick_up(song) }
}

pub fn pick_up(song: Song) {
  @held = song
  @coaching.notice = none
  if @tool == :eraser { @tool = :pen }
}

pub fn start_drag(song: Song) {
  pick_up(song)
  @is_dragging = true
}

pub fn end_drag() { @is_dragging = false }

// A file or some text can be dropped too, and that mustn't place the record that's in hand.
pub fn drop_on(target: Target) {
  song = @held else return
  is_there_already = match target {
    :square(cell) => @board.song_at(cell) == song
      or (@tool == :pencil and @board.notes_at(cell).has(song))
      or (@tool == :strike and @board.strikes_at(cell).has(song))
    :tray(week, kind) => @board.rulings.has(Ruling { song, week, kind })
  }

  if @is_dragging and not is_there_already { use(@tool, target) }
}

pub fn choose(tool: Tool) {
  @tool = tool
  @coaching.notice = none
}

// With an empty hand, or on a restored chart, a click picks up the cell's record.
pub fn click(tool: Tool, target: Target) {
  if @is_solved or (@held is none and tool != :eraser) {
    if target is :square(cell) and @board.song_at(cell) is some(song) { return toggle_held(song) }
    if not @is_solved {
      @coaching.notice = "Pick up a record first, from the row above the chart."
    }

    return
  }

  use(tool, target)
}

pub fn use(tool: Tool, target: Target) {
  if @is_solved { return }
  match (target, tool, @held) {
    (:square(cell), :pen, some(song)) => toggle_record(Mark { cell, song })
    (:square(cell), :pencil, some(song)) => toggle_note(Mark { cell, song })
    (:square(cell), :strike, some(song)) => toggle_strike(Mark { cell, song })
    (:square(cell), :eraser, _) => change(it => it.erase(cell))
    (:tray(week, kind), :eraser, _) => change(it => {
      for song in it.songs_ruled(week, kind) { it.withdraw(Ruling { song, week, kind }) }
    })
    (:tray(week, kind), _, some(song)) => toggle_ruling(Ruling { song, week, kind })
    (_, _, none) => panic("only the eraser works with no record in hand")
  }
}

fn toggle_record(record: Mark) {
  change(it => if it.records.has(record) { it.erase(record.cell) } else { it.place(record) })
}

fn toggle_note(note: Mark) {
  if @board.has_room_for(note) and not @board.excludes(note) {
    return change(it => it.toggle_note(note))
  }

  (title, week) = (title_of(note.song), note.cell.week + 1)
  @coaching.notice = if @board.song_at(note.cell) is not none {
    "Pencil notes go in empty squares."
  } else if not @board.has_room_for(note) {
    "{title} already has a position in week {week}."
  } else if @board.rulings.has(note.strike()) {
    "You've struck {title} from number {note.cell.position} in week {week}."
  } else {
    "You've ruled {title} Out for week {week}."
  }
}

// Under another song's record, a strike would come and go unseen.
fn toggle_strike(mark: Mark) {
  if @board.song_at(mark.cell) is some(song) and song != mark.song {
    @coaching.notice = "That square already has {title_of(song)}."
  } else {
    toggle_ruling(mark.strike())
  }
}

fn toggle_ruling(ruling: Ruling) {
  change(it => if it.rulings.has(ruling) { it.withdraw(ruling) } else { it.make(ruling) })
}

pub fn ask_for_hint() {
  @coaching = Coaching { hint: find_hint(@puzzle, @board) }
  if @hint is none { return }

  // In a window with no room for all of these, the later ones win, and the coach quotes the remark.
  if @cited is some(index) { Window.scroll_into_view("remark-{index}") }
  Window.scroll_into_view("desk")
  Window.scroll_into_view("coach")
}

pub fn follow_hint() {
  followed = copy @hint else return
  change(it => followed.apply_to(edit it))
  if followed is :rulings(_, rulings, _) { @coaching.revealed = rulings }
}

pub action start_over() {
  skip if running

  asked_about = @tape
  detail = "This takes every record, ruling and pencil note off the chart."
  is_sure =
    await dialog.confirm("Start this tape again?", detail: detail, accept: "Clear the chart")

  // The browser's Back button can change the tape while the question is showing.
  if is_sure and @tape == asked_about { change(it => it = Board()) }
}

pub fn undo_move() { replace_board(it => @history.undo(edit it)) }

pub fn redo_move() { replace_board(it => @history.redo(edit it)) }

// Makes a move that can be undone.
fn change(make_move: fn(edit Board)) { replace_board(it => @history.change(edit it, make_move)) }

fn replace_board(alter: fn(edit Board)) {
  var altered = copy @board
  alter(edit altered)

  // A hint stays up while the player thinks it through in pencil.
  if altered.records == @board.records and altered.rulings == @board.rulings {
    @coaching.notice = none
  } else {
    @coaching = Coaching {}
  }

  shelf.save(altered, @puzzle.answer)
  @last_seen = (@tape, @board)
  if @is_solved { @held = none }
}
