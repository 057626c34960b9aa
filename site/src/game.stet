// The game that's being played.
import extra/undo
import widgets/dialog
import ./board { Board }
import ./chart { Song }
import ./climbs { climbs_to_salute }
import ./comebacks { comebacks_on }
import ./face_value
import ./head_count
import ./hints { Hint, find_hint }
import ./maker { make_puzzle }
import ./rulings { Ruling }
import ./shelf
import ./singles { singles_on }
import ./tapes { Tape }
import ./tools { Gesture, Hand, Refusal, Target, Tool, effect_of }
import ./wording { script_for }

// All that the coach remembers. It's about the records and rulings as they stand, so it starts
// afresh when one of them changes, and with each new hint.
data Coaching {
  hint: Hint? = none,
  // The rulings that a hint has just made.
  revealed: List<Ruling> = [],
  // Why the player's last try did nothing.
  refusal: Refusal? = none,
}

// The record that the player has picked up.
pub var held: Song? = none
var is_dragging = false
pub var tool = Tool.place
pub var history = undo.History<Board>.new()
var coaching = Coaching {}

// The tape and the chart that the history and the coaching are about.
var last_seen: (Tape, Board)? = none

pub live hint = @coaching.hint
pub live revealed = @coaching.revealed
pub live refusal = @coaching.refusal

pub live tape = shelf.tape
pub live puzzle = make_puzzle(@tape)
pub live shape = @puzzle.shape()
pub live singles = singles_on(@tape)

// The host's words for each remark, which the transcript shows and the coach quotes.
pub live script = script_for(@puzzle.clues)

pub live board = shelf.board_for(@puzzle.answer)
pub live verdicts = head_count.verdicts_on(@board, @shape, @puzzle.clues)
pub live comebacks = comebacks_on(@board, @shape)
pub live clashes = @board.rulings.filter(ruling => face_value.is_clash(@board, @shape, ruling))
pub live is_solved = @board.shows(@puzzle.answer)
pub live saluted = climbs_to_salute(@board, @puzzle.answer)

// The index of the remark that the hint rests on.
pub live cited = @puzzle.clues.find_where(clue => clue.remark == @hint?.cited())

task change_tape {
  restart on @tape

  @held = none
  @tool = :place
}

// Undo mustn't bring back another tape's chart, or take back what was done in another tab.
task forget_moves {
  restart on @tape, @board

  if @last_seen == (@tape, @board) { return }
  @last_seen = (@tape, @board)
  @history.clear()
  @coaching = Coaching {}
}

pub fn title_of(song: Song) -> Text { @singles[song].title }

pub fn toggle_held(song: Song) {
  if @held == song and @tool != :erase { @held = none } else { pick_up(song) }
}

pub fn pick_up(song: Song) {
  @held = song
  @coaching.refusal = none
  if @tool == :erase { @tool = :place }
}

pub fn start_drag(song: Song) {
  pick_up(song)
  @is_dragging = true
}

pub fn end_drag() { @is_dragging = false }

// A file or some text can be dropped too, and that mustn't place the record that's in hand.
pub fn drop_on(target: Target) {
  if @is_dragging { use(:drop, @tool, target) }
}

pub fn choose(tool: Tool) {
  @tool = tool
  @coaching.refusal = none
}

// The tool needn't be the chosen one, since a right click and some keys have their own.
pub fn use(gesture: Gesture, tool: Tool, target: Target) {
  match effect_of(gesture, Hand { tool, held: @held }, target, @board, @is_solved) {
    :nothing => return
    :toggle_held(song) => toggle_held(song)
    :change(move) => change(it => move.apply_to(edit it))
    :refuse(why) => @coaching.refusal = why
  }
}

pub fn ask_for_hint() {
  @coaching = Coaching { hint: find_hint(@puzzle, @board) }
  if @hint is none { return }

  // In a window with no room for all of these, the later ones win, and the coach quotes the remark.
  if @cited is some(index) { Window.scroll_into_view("remark-{index}") }
  Window.scroll_into_view("desk")
  Window.scroll_into_view("coach")
}

pub fn follow_hint() {
  followed = copy @hint else return
  change(it => followed.apply_to(edit it))
  if followed is :rulings(_, rulings, _) { @coaching.revealed = rulings }
}

pub action start_over() {
  skip if running

  asked_about = @tape
  detail = "This takes every record, ruling and pencil note off the chart."
  is_sure =
    await dialog.confirm("Start this tape again?", detail: detail, accept: "Clear the chart")

  // The browser's Back button can change the tape while the question is showing.
  if is_sure and @tape == asked_about { change(it => it = Board()) }
}

pub fn undo_move() { replace_board(it => @history.undo(edit it)) }

pub fn redo_move() { replace_board(it => @history.redo(edit it)) }

// Makes a move that can be undone.
fn change(make_move: fn(edit Board)) { replace_board(it => @history.change(edit it, make_move)) }

fn replace_board(alter: fn(edit Board)) {
  var altered = copy @board
  alter(edit altered)

  // A hint stays up while the player thinks it through in pencil.
  if altered.records == @board.records and altered.rulings == @board.rulings {
    @coaching.refusal = none
  } else {
    @coaching = Coaching {}
  }

  shelf.save(altered, @puzzle.answer)
  @last_seen = (@tape, @board)
  if @is_solved { @held = none }
}
