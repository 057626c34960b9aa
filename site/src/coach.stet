// The line under the chart, which says what to do or what has gone wrong.
import ./board { Cell }
import ./game
import ./hints { Hint, is_last_song }
import ./lessons { lesson_from }
import ./rulings { Ruling }
import ./tools { Refusal }
import ./wording { heading_of, line_for }

pub view Coach() {
  live hint = if game.refusal is none { game.hint } else { none }

  <div id="coach" class="coach">
    <div role="status">
      <p>
        if @hint is some(hint) {
          <span class="hint">{explain(hint)}</span>
        } else if trouble() is some(words) {
          <span class="trouble">{words}</span>
        } else if game.revealed.first() is some(ruling) {
          <span class="hint">{lesson_from(game.revealed, game.title_of(ruling.song))}</span>
        } else {
          "{advice()}"
        }
      </p>
      if @hint is not none and game.cited is some(index) { <Quote index={index}/> }
    </div>
    if @hint is some(hint) {
      <button class="small" on.click={game.follow_hint()}>
        if hint is :mistake(_) | :wrong_ruling(_) { "Take it off" } else { "Reveal it" }
      </button>
    } else if game.verdicts.find(:broken) is some(index) {
      <button class="small" on.click={Window.scroll_into_view("remark-{index}")}>
        "Show the remark"
      </button>
    }
  </div>
}

view Quote(index: Size) {
  clue = game.puzzle.clues.get(index) else return

  <blockquote>
    <b>"{heading_of(clue.remark.week())}: "</b>
    for at, piece in line_for(clue.remark, index) key at {
      match piece {
        :words(words) => "{words}"
        :title(song, punctuation) => "{game.title_of(song)}{punctuation}"
      }
    }
  </blockquote>
}

fn explain(hint: Hint) -> Text {
  match hint {
    :mistake(record) => "{game.title_of(record.song)} wasn't {square_name(record.cell)}."
    :wrong_ruling(ruling) => "Your {ruling_name(ruling)} is wrong."
    :square(record, :board_alone) => if is_last_song(game.board, game.shape, record) {
      "Only one song is left for {square_name(record.cell)}."
    } else {
      "A song that's In has only one square left: {square_name(record.cell)}."
    }
    :square(record, :no_return) => "A song that drops out never returns. With your chart, that settles {square_name(record.cell)}."
    :square(record, :remark(_)) =>
      "Your chart and the highlighted remark are enough to settle {square_name(record.cell)}."
    :rulings(song, _, :remark(_)) =>
      "What do your chart and the highlighted remark rule in or out for {game.title_of(song)}?"
    :rulings(song, _, _) => "A song that drops out never returns. What does that rule in or out for {game.title_of(song)}?"
  }
}

fn square_name(cell: Cell) -> Text { "number {cell.position} in week {cell.week + 1}" }

fn ruling_name(ruling: Ruling) -> Text {
  (title, week) = (game.title_of(ruling.song), ruling.week + 1)
  match ruling.kind {
    :struck(position) => "strike for {title} at number {position} in week {week}"
    :ruled_in => "In for {title} in week {week}"
    :ruled_out => "Out for {title} in week {week}"
  }
}

fn excuse(refusal: Refusal) -> Text {
  match refusal {
    :empty_hand => "Pick up a record first, from the row above the chart."
    :note_on_record => "Pencil notes go in empty squares."
    :note_for_placed_song(note) =>
      "{game.title_of(note.song)} already has a position in week {note.cell.week + 1}."
    :note_on_strike(note) =>
      "You've struck {game.title_of(note.song)} from {square_name(note.cell)}."
    :note_in_out_week(note) =>
      "You've ruled {game.title_of(note.song)} Out for week {note.cell.week + 1}."
    :strike_under_record(song) => "That square already has {game.title_of(song)}."
  }
}

fn trouble() -> Text? {
  if game.refusal is some(refusal) { return excuse(refusal) }
  var warnings = List<Text>()
  if game.comebacks.first() is some(spot) {
    warnings.push(
      "{game.title_of(spot.song)} is back in week {spot.week + 1}, but a song that drops out never returns."
    )
  }

  if game.clashes.min_by(ruling => ruling.week) is some(ruling) {
    warnings.push("Your records go against the {ruling_name(ruling)}.")
  }

  if not warnings.is_empty() { return warnings.join(" ") }

  broken = game.verdicts.count(verdict => verdict == :broken)
  if broken == 0 {
    none
  } else {
    "Your chart goes against {broken.with_noun("remark", "remarks")}."
  }
}

fn advice() -> Text {
  if game.is_solved { return "The chart is restored!" }
  match (game.tool, game.held) {
    (:erase, _) => "Choose a square to clear."
    (_, none) => "Read what the host said. Then pick up a record, and put it on the chart."
    (:place, some(song)) =>
      "Choose a square for {game.title_of(song)}. Choose it again to lift the record off."
    (:pencil, some(song)) => "Pencil in each square where {game.title_of(song)} might be."
    (:strike, some(song)) => "Strike {game.title_of(song)} from each square where it can't be, or rule it In or Out for a week."
  }
}
