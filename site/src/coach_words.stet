// Everything that the coach says about the game. coach.stet chooses which of these to show.
import ./chart { Position, Week }
import ./game { title_of }
import ./hints { Hint, is_last_song }
import ./phrases { square_name, squares_name, week_name, weeks_name }
import ./rulings { Kind, Ruling }
import ./tools { Refusal }

// What a hint says before it's revealed.
pub fn explain(hint: Hint) -> Text {
  match hint {
    :mistake(record) => "{title_of(record.song)} wasn't {square_name(record.cell)}."
    :wrong_ruling(ruling) => "Your {ruling_name(ruling)} is wrong."
    :square(record, :board_alone) => if is_last_song(game.board, game.shape, record) {
      "Only one song is left for {square_name(record.cell)}."
    } else {
      "A song that's In has only one square left: {square_name(record.cell)}."
    }
    :square(record, :no_return) => "A song that drops out never returns. With your chart, that settles {square_name(record.cell)}."
    :square(record, :remark(_)) =>
      "Your chart and the highlighted remark are enough to settle {square_name(record.cell)}."
    :rulings(song, _, :remark(_)) =>
      "What do your chart and the highlighted remark rule in or out for {title_of(song)}?"
    :rulings(song, _, :no_return) =>
      "A song that drops out never returns. What does that rule in or out for {title_of(song)}?"
    :rulings(_, _, :board_alone) => panic("find_hint is proved to cite something for its rulings")
  }
}

// What a hint's rulings come to. They're all about the song that has this title, in the order of
// their weeks.
pub fn lesson_from(rulings: [Ruling], title: Str) -> Text {
  var findings = List<Text>()
  for (kind, words) in [(Kind.ruled_in, "on"), (Kind.ruled_out, "off")] {
    weeks = rulings.filter(ruling => ruling.kind == kind).map(ruling => ruling.week)
    if not weeks.is_empty() {
      findings.push("was {words} the chart in {weeks_name(weeks)}.")
    }
  }

  // Weeks that lose the same positions share a phrase.
  var struck = Map<Week, List<Position>>(), shared = Map<List<Position>, List<Week>>()
  for ruling in rulings {
    if ruling.kind is :struck(position) { struck.get_or_insert(ruling.week, []).push(position) }
  }

  for week, positions in struck { shared.get_or_insert(positions, []).push(week) }
  squares = shared.map((positions, weeks) => squares_name(positions, weeks))
  if not squares.is_empty() { findings.push("wasn't {squares.join(", nor ")}.") }

  "{title} {findings.join(" It ")}"
}

// Why the last try did nothing, or else what's wrong with the chart, if anything is.
pub fn trouble() -> Text? {
  if game.refusal is some(refusal) { return reason_for(refusal) }
  var warnings = List<Text>()
  if game.comebacks.first() is some(spot) {
    warnings.push(
      "{title_of(spot.song)} is back in {week_name(spot.week)}, but a song that drops out never returns."
    )
  }

  if game.clashes.min_by(ruling => ruling.week) is some(ruling) {
    warnings.push("Your records go against the {ruling_name(ruling)}.")
  }

  if not warnings.is_empty() { return warnings.join(" ") }

  broken = game.verdicts.count(verdict => verdict == :broken)
  if broken == 0 {
    none
  } else {
    "Your chart goes against {broken.with_noun("remark", "remarks")}."
  }
}

fn reason_for(refusal: Refusal) -> Text {
  match refusal {
    :empty_hand => "Pick up a record first, from the row above the chart."
    :note_on_record => "Pencil notes go in empty squares."
    :note_for_placed_song(note) =>
      "{title_of(note.song)} already has a position in {week_name(note.cell.week)}."
    :note_on_strike(note) => "You've struck {title_of(note.song)} from {square_name(note.cell)}."
    :note_in_out_week(note) =>
      "You've ruled {title_of(note.song)} Out for {week_name(note.cell.week)}."
    :strike_under_record(song) => "That square already has {title_of(song)}."
  }
}

// What to do next, when there's nothing else to say.
pub fn advice() -> Text {
  if game.is_solved { return "The chart is restored!" }
  match (game.tool, game.held) {
    (:erase, _) => "Choose a square to clear."
    (_, none) => "Read what the host said. Then pick up a record, and put it on the chart."
    (:place, some(song)) =>
      "Choose a square for {title_of(song)}. Choose it again to lift the record off."
    (:pencil, some(song)) => "Pencil in each square where {title_of(song)} might be."
    (:strike, some(song)) =>
      "Strike {title_of(song)} from each square where it can't be, or rule it In or Out for a week."
  }
}

fn ruling_name(ruling: Ruling) -> Text {
  (title, week) = (title_of(ruling.song), ruling.week)
  match ruling.kind {
    :struck(position) => "strike for {title} at {squares_name([position], [week])}"
    :ruled_in => "In for {title} in {week_name(week)}"
    :ruled_out => "Out for {title} in {week_name(week)}"
  }
}
