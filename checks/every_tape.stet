// Makes every tape, checks that it's the puzzle that it has always been, and plays it to its end by
// hints alone, in three for each square at most. Each has to have a climb for the host to salute.
import codec
import sha256 { Sha256 }
import /site/src/board { Board, cells_of }
import /site/src/climbs { climbs_to_salute }
import /site/src/hints { find_hint }
import /site/src/maker { make_puzzle }
import /site/src/puzzle { Puzzle }
import /site/src/remarks { News }
import /site/src/singles { singles_on }
import /site/src/tapes { Show, Tape, tapes_per_show }

// Saved games and shared links have only a tape's number. If one of these no longer matches, mend
// the code and not the fingerprint, or they'll open other puzzles.
table fingerprint_of(show: Show) -> Str {
  :breakfast => "c40e50cfdc185f183254e1e8659364c7"
  :drivetime => "aac04fffd04d7a53e382323ebfd17076"
  :midnight  => "bf6879000f6483aec039d5465af6741b"
}

// A tape's singles, its chart and its remarks. The host's words are left out, so they can change.
fn described(tape: Tape, puzzle: Puzzle) -> Text {
  var text = "tape {tape.number}\n"
  for song, single in singles_on(tape)[..puzzle.shape().songs] {
    places = puzzle.answer.runs[song].map(place => "{place}")
    text.add("{single.title}, by {single.artist}: {places.join(" ")}\n")
  }

  for clue in puzzle.clues {
    text.add("{clue.remark.song} {shorthand(clue.remark.news)}\n")
  }

  text
}

fn shorthand(news: News) -> Text {
  match news {
    :sits(week, position) => "sits {week} {position}"
    :enters(week) => "enters {week}"
    :enters_at(week, position) => "enters at {week} {position}"
    :drops_out(week) => "drops out {week}"
    :climbs(week) => "climbs {week}"
    :falls(week) => "falls {week}"
    :moves(week, distance) => "moves {week} {distance}"
    :wins(week, :biggest_climber) => "biggest climber {week}"
    :wins(week, :biggest_faller) => "biggest faller {week}"
    :wins(week, :highest_entry) => "highest entry {week}"
    :stays(week, position, since) => "stays {week} {position} {since}"
    :swaps(week, rival) => "swaps {week} {rival}"
    :replaces(week, rival) => "replaces {week} {rival}"
    :beats(week, rival) => "beats {week} {rival}"
    :just_beats(week, rival) => "just beats {week} {rival}"
    :peaks(position) => "peaks {position}"
    :lasts(weeks) => "lasts {weeks}"
    :reigns(weeks) => "reigns {weeks}"
    :never_above(rival) => "never above {rival}"
  }
}

fn hints_finish(puzzle: Puzzle) -> Bool {
  var board = Board()
  for _ in 0..3 * cells_of(puzzle.shape()).size {
    hint = find_hint(puzzle, board) else break
    if hint is :mistake(_) | :wrong_ruling(_) { return false }
    hint.apply_to(edit board)
  }

  board.shows(puzzle.answer)
}

fn faults_in(show: Show) -> List<Text> {
  var faults = List<Text>(), hash = Sha256()
  for number in 1..=tapes_per_show {
    tape = Tape { show, number }
    puzzle = make_puzzle(tape)
    hash.add(described(tape, puzzle))
    if not hints_finish(puzzle) { faults.push("the hints don't finish tape {number} in time") }
    if climbs_to_salute(Board.showing(puzzle.answer), puzzle.answer).is_empty() {
      faults.push("tape {number} has no climb to salute")
    }
  }

  fingerprint = codec.hex(hash.digest()[..16])
  if fingerprint != fingerprint_of(show) {
    faults.push("its puzzles have changed, and their fingerprint is now {fingerprint}")
  }

  faults
}

fn main() -> u8 {
  var status: u8 = 0
  for show in Show.all {
    for fault in faults_in(show) {
      Console.print("{show.title}: {fault}.")
      status = 1
    }
  }

  status
}
