// Which tape is playing, and what the player has done with each one.
import json { Json }
import router
import storage
import ./board { Board }
import ./chart { Chart }
import ./tapes { Show, Tape }

data Draft { tape: Tape, board: Board }
Draft is Json

// `recent` has the tape that was last played in each show, with the latest at the end.
data Shelf { recent: List<Tape> = [], drafts: List<Draft> = [], restored: List<Tape> = [] }
Shelf is Json

pub var saves_by_other_tabs = 0

live saved = storage.slot("shelf", Shelf {}, on.outside_change: @saves_by_other_tabs += 1)

// This is read just once, so that playing in another tab doesn't change the tape in this one.
var resumed = @saved.value.recent.last() else Tape {}

pub live tape =
  Tape.parse(router.query("show") else "", router.query("tape") else "1") else @resumed

pub fn address_of(tape: Tape) -> Href { "?show={tape.show.name}&tape={tape.number}" }

pub fn latest_in(show: Show) -> Tape {
  if @tape.show == show { return @tape }
  @saved.value.recent.first_where(recent => recent.show == show) else Tape { show }
}

pub fn restored_in(show: Show) -> Int {
  Set.of(@saved.value.restored.filter(restored => restored.show == show)).size
}

pub fn board_for(answer: Chart) -> Board {
  if @saved.value.drafts.first_where(draft => draft.tape == @tape) is some(draft) {
    return draft.board.trimmed_to(answer.shape)
  }

  if @saved.value.restored.has(@tape) { Board.showing(answer) } else { Board() }
}

// A finished board isn't stored, since it's the tape's answer. That keeps the shelf small.
pub fn save(board: Board, answer: Chart) {
  played = @tape
  @saved.change(it => {
    it.recent.retain(recent => recent.show != played.show)
    it.recent.push(played)
    it.drafts.retain(draft => draft.tape != played)
    if not board.shows(answer) {
      it.drafts.push(Draft { tape: played, board })
    } else if not it.restored.has(played) {
      it.restored.push(played)
    }
  })
}
