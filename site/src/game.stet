// The game that's being played.
import ./chart { Song }
import ./maker { make_puzzle }
import ./singles { singles_on }
import ./tapes { Tape }

pub var tape = Tape {}

pub live puzzle = make_puzzle(@tape)
pub live shape = @puzzle.shape()
pub live singles = singles_on(@tape)

pub fn title_of(song: Song) -> Text { @singles[song].title }
