// What the player has done with each tape, as it's saved in the browser.
import json { Json }
import ./board { Board, Mark }
import ./chart { Chart }
import ./rulings { Ruling }
import ./tapes { Show, Tape, TapeNumber }

data Draft { tape: Tape, board: Board }
Draft is Json

// `recent` has the tape that was last played in each show, with the latest at the end. The drafts
// are private, since they may have been damaged, so board_for is the only way to a saved board.
pub type Progress {
  pub readonly recent: List<Tape> = [],
  drafts: List<Draft> = [],
  restored: List<Tape> = [],
}

pub Progress is Json

pub fn Progress.new() -> Progress { Progress {} }

// Leaves out just the entries that are damaged. Returns none if the text isn't a JSON object.
pub fn Progress.read(text: Str) -> Progress? {
  // Decoding fills in whatever is missing, so a save is intact only if it's written back the same.
  if json.try_decode<Progress>(text) is some(progress) and json.encode(progress) == text {
    return progress
  }

  save = try json.parse_object(text)
  Progress {
    recent: items_of(save.at("recent")).filter_map(name => tape_named(name)),
    drafts: items_of(save.at("drafts")).filter_map(draft => salvage_draft(draft)),
    restored: items_of(save.at("restored")).filter_map(name => tape_named(name)),
  }
}

// Decoding a Tape would give a missing show or number its default, and so name another tape. The
// defaults can't be taken off, since saved/ has recorded them.
fn tape_named(name: json.Node) -> Tape? {
  Tape {
    show: try json.try_decode<Show>(name.at("show").json()),
    number: try json.try_decode<TapeNumber>(name.at("number").json()),
  }
}

fn salvage_draft(draft: json.Node) -> Draft? {
  tape = try tape_named(draft.at("tape"))
  var board = Board()
  for record in readable<Mark>(draft.at("board").at("records")) {
    if record.is_within(tape.show.shape()) and board.has_room_for(record) { board.place(record) }
  }

  for note in Set.of(readable<Mark>(draft.at("board").at("notes"))) { board.toggle_note(note) }
  for ruling in readable<Ruling>(draft.at("board").at("rulings")) { board.make(ruling) }
  Draft { tape, board }
}

fn readable<T: Json + Owned>(list: json.Node) -> List<T> {
  items_of(list).filter_map(item => json.try_decode<T>(item.json()))
}

fn items_of(list: json.Node) -> json.Items { list.as_list() else json.no_items }

pub fn Progress.restored_in(self, show: Show) -> Int {
  Set.of(@restored.filter(tape => tape.show == show)).size
}

fn Progress.draft_of(self, tape: Tape) -> Board? {
  @drafts.first_where(draft => draft.tape == tape)?.board
}

pub fn Progress.board_for(self, tape: Tape, answer: Chart) -> Board {
  // Whatever was saved, every mark has a song on the tape and a square on its chart.
  claim result.is_within(answer.shape)

  // A tape that hasn't been played gives nothing away.
  claim if not @drafts.any(draft => draft.tape == tape) and not @restored.has(tape) {
    result == Board()
  }

  // A restored chart shows no rulings.
  claim if result.shows(answer) { result.rulings.is_empty() }

  if @draft_of(tape) is some(draft) {
    board = draft.trimmed_to(answer.shape)
    return if board.shows(answer) { Board.showing(answer) } else { board }
  }

  if @restored.has(tape) { Board.showing(answer) } else { Board() }
}

// A finished board isn't stored, since it's the tape's answer. That keeps the save small.
pub fn Progress.keep(edit self, tape: Tape, board: Board, answer: Chart) {
  // The player gets back what was kept.
  claim if board.shows(answer) {
    @board_for(tape, answer).shows(answer)
  } else if board.is_within(answer.shape) {
    @board_for(tape, answer) == board
  }

  // No other tape's work is touched, and only a finished board counts as restored.
  claim every other: Tape {
    other == tape or @draft_of(other) == (old self).draft_of(other)
  }

  claim every other: Tape, chart: Chart {
    other == tape or @board_for(other, chart) == (old self).board_for(other, chart)
  }

  claim every other: Tape {
    @restored.has(other) == ((old @restored).has(other) or (other == tape and board.shows(answer)))
  }

  @recent.retain(recent => recent.show != tape.show)
  @recent.push(tape)
  @drafts.retain(draft => draft.tape != tape)
  if not board.shows(answer) {
    @drafts.push(Draft { tape, board })
  } else if not @restored.has(tape) {
    @restored.push(tape)
  }
}
