// The line under the chart, which says what to do or what has gone wrong.
import ./coach_words { advice, explain, lesson_from, trouble }
import ./game
import ./wording { heading_of }

pub view Coach() {
  live hint = if game.refusal is none { game.hint } else { none }

  <div id="coach" class="coach">
    <div role="status">
      <p>
        if @hint is some(hint) {
          <span class="hint">{explain(hint)}</span>
        } else if trouble() is some(words) {
          <span class="trouble">{words}</span>
        } else if game.revealed.first() is some(ruling) {
          <span class="hint">{lesson_from(game.revealed, game.title_of(ruling.song))}</span>
        } else {
          "{advice()}"
        }
      </p>
      if @hint is not none and game.cited is some(index) { <Quote index={index}/> }
    </div>
    if @hint is some(hint) {
      <button class="small" on.click={game.follow_hint()}>
        if hint is :mistake(_) | :wrong_ruling(_) { "Take it off" } else { "Reveal it" }
      </button>
    } else if game.verdicts.find(:broken) is some(index) {
      <button class="small" on.click={Window.scroll_into_view("remark-{index}")}>
        "Show the remark"
      </button>
    }
  </div>
}

view Quote(index: Size) {
  saying = game.script.get(index) else return

  <blockquote>
    <b>"{heading_of(saying.remark.week())}: "</b>
    for at, piece in saying.pieces key at {
      match piece {
        :words(words) => "{words}"
        :title(song, punctuation) => "{game.title_of(song)}{punctuation}"
      }
    }
  </blockquote>
}
