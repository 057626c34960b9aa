// Says in plain words what a hint's rulings come to.
import ./chart { Position, Week }
import ./rulings { Kind, Ruling }
import ./wording { listed }

// The rulings are all about the song that has this title, in the order of their weeks.
pub fn lesson_from(rulings: [Ruling], title: Str) -> Text {
  var findings = List<Text>()
  for (kind, words) in [(Kind.ruled_in, "on"), (Kind.ruled_out, "off")] {
    weeks = rulings.filter(ruling => ruling.kind == kind).map(ruling => ruling.week + 1)
    noun = if weeks.size == 1 { "week" } else { "weeks" }
    if not weeks.is_empty() {
      findings.push("was {words} the chart in {noun} {listed(weeks, "and")}.")
    }
  }

  // Weeks that lose the same positions share a phrase.
  var struck = Map<Week, List<Int>>(), shared = Map<List<Int>, List<Int>>()
  for ruling in rulings {
    if ruling.kind is :struck(position) { struck.get_or_insert(ruling.week, []).push(position) }
  }

  for week, positions in struck { shared.get_or_insert(positions, []).push(week + 1) }
  phrases = shared.map(
    (positions, weeks) => "number {listed(positions, "or")} in week {listed(weeks, "or")}"
  )
  if not phrases.is_empty() { findings.push("wasn't {phrases.join(", nor ")}.") }

  "{title} {findings.join(" It ")}"
}
