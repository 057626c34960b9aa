// Which tape is playing, and what the player has done with each one.
import router
import storage
import ./board { Board }
import ./chart { Chart }
import ./progress { Progress }
import ./tapes { Show, Tape }

live saved = storage.slot("shelf", Progress(), from_text: Progress.read)

// This is read just once, so that playing in another tab doesn't change the tape in this one.
var resumed = @saved.value.recent.last() else Tape {}

pub live tape =
  Tape.parse(router.query("show") else "", router.query("tape") else "1") else @resumed

pub fn address_of(tape: Tape) -> Href { "?show={tape.show.name}&tape={tape.number}" }

pub fn latest_in(show: Show) -> Tape {
  if @tape.show == show { return @tape }
  @saved.value.recent.first_where(recent => recent.show == show) else Tape { show }
}

pub fn restored_in(show: Show) -> Int { @saved.value.restored_in(show) }

pub fn board_for(answer: Chart) -> Board { @saved.value.board_for(@tape, answer) }

pub fn save(board: Board, answer: Chart) {
  played = @tape
  @saved.change(it => it.keep(played, board, answer))
}
