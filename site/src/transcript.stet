// The typed-up tape: everything that the host said, a week at a time.
import icons { Icon }
import ./chart { Song, Week, week_count }
import ./clues { Verdict }
import ./game
import ./sign_off { SignOff }
import ./wording { heading_of, small_talk }

pub view Transcript() {
  <section class="transcript light" aria-label="Transcript" key={game.tape.seed()}>
    <header>
      <h2>"{game.tape.show.host}'s Top {game.shape.positions}"</h2>
      <p>"{game.tape.show.title} show, tape {game.tape.number}. Every word is true."</p>
      <p class="tally">
        <b>"{game.verdicts.count(verdict => verdict == :kept)}/{game.verdicts.size}"</b>
        " fit"
      </p>
    </header>
    <div class="pages" tabindex="0">
      if game.is_solved { <SignOff/> }
      for week in 0..week_count {
        <h3>
          <span class="stamp">{heading_of(week)}</span>
          <small>{small_talk(game.tape.seed() * week_count + week)}</small>
        </h3>
        <Lines week={week}/>
      }
      <h3>
        <span class="stamp">{heading_of(none)}</span><small>"Time for one last look back."</small>
      </h3>
      <Lines week={none}/>
    </div>
    <footer>
      "A song that drops out never returns. A new entry isn't a climber. "
      "“Biggest” and “highest” are never ties."
    </footer>
  </section>
}

view Lines(week: Week?) {
  <ul>
    for index, clue in game.puzzle.clues key index {
      if clue.remark.week() == week { <Line index={index}/> }
    }
    if not game.puzzle.clues.any(clue => clue.remark.week() == week) {
      <li class="static">"[The rest is static.]"</li>
    }
  </ul>
}

view Line(index: Size) {
  saying = game.script.get(index) else return

  verdict = game.verdicts[index]

  <li
    id="remark-{index}"
    class="remark {verdict.name}"
    class.cited={game.cited == index}
    class.named={game.held is some(song) and saying.remark.names(song)}
  >
    <span class="verdict" role="img" aria-label={meaning_of(verdict)}>
      if verdict == :kept { <Icon name={icons.check}/> }
      if verdict == :broken { <Icon name={icons.x}/> }
    </span>
    <p>
      for at, piece in saying.pieces key at {
        match piece {
          :words(words) => "{words}"
          :title(song, punctuation) => <span class="unbroken">
            <Title song={song}/>{punctuation}
          </span>
        }
      }
    </p>
  </li>
}

table meaning_of(verdict: Verdict) -> Str {
  :open   => "Not settled yet"
  :kept   => "Fits your chart"
  :broken => "Doesn't fit your chart"
}

view Title(song: Song) {
  // The crate has the same buttons, so the Tab key can skip these.
  <button
    class="plain title song-{song}"
    tabindex="-1"
    aria-pressed={game.held == song}
    on.click={game.toggle_held(song)}
  >
    {game.title_of(song)}
  </button>
}
