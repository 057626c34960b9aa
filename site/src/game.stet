// The game that's being played.
import ./board { Board, Cell, Mark }
import ./chart { Song }
import ./maker { make_puzzle }
import ./singles { singles_on }
import ./tapes { Tape }

pub var tape = Tape {}
pub var board = Board()

// The record that the player has picked up.
pub var held: Song? = none

pub live puzzle = make_puzzle(@tape)
pub live shape = @puzzle.shape()
pub live singles = singles_on(@tape)

pub live verdicts = @board.verdicts(@shape, @puzzle.clues)
pub live comebacks = @board.records.filter(record => @board.is_comeback(@shape, record))
pub live is_solved = @board.shows(@puzzle.answer)

pub fn title_of(song: Song) -> Text { @singles[song].title }

pub fn toggle_held(song: Song) {
  @held = if @held == song { none } else { song }
}

pub fn press(cell: Cell) {
  song = @held else {
    @held = @board.song_at(cell)
    return
  }

  if @board.song_at(cell) == song { @board.erase(cell) } else { @board.place(Mark { cell, song }) }
}
