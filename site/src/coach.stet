// The line under the chart, which says what to do or what has gone wrong.
import ./game

pub view Coach() {
  <div class="coach">
    <p role="status" class.trouble={trouble() is not none}>{trouble() else advice()}</p>
    if game.verdicts.find(:broken) is some(index) {
      <button class="small" on.click={Window.scroll_into_view("remark-{index}")}>"Show me"</button>
    }
  </div>
}

fn trouble() -> Text? {
  if game.notice is not none { return game.notice }
  if game.comebacks.min_by(record => record.cell.week) is some(record) {
    return "{game.title_of(record.song)} is back in week {record.cell.week + 1}, but a song that drops out never returns."
  }

  broken = game.verdicts.count(verdict => verdict == :broken)
  if broken == 0 {
    none
  } else {
    "Your chart goes against {broken.with_noun("remark", "remarks")}."
  }
}

fn advice() -> Text {
  if game.is_solved { return "The chart is restored!" }
  match (game.tool, game.held) {
    (:eraser, _) => "Choose a square to clear."
    (_, none) => "Read what the host said. Then pick up a record, and put it on the chart."
    (:pen, some(song)) =>
      "Choose a square for {game.title_of(song)}. Choose it again to lift the record off."
    (:pencil, some(song)) => "Pencil in each square where {game.title_of(song)} might be."
  }
}
