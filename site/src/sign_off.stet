// The end of the tape, which is heard once the chart is restored.
import icons { Icon }
import ./artwork { Record }
import ./chart { Chart }
import ./countdown
import ./game
import ./shelf { address_of }
import ./singles { Single }
import ./standings { biggest_hit, standings_of }

pub view SignOff() {
  live standings = standings_of(game.puzzle.answer)

  <section id="sign-off" class="dark" on.mount={Window.scroll_into_view("sign-off")}>
    <header class="song-{@standings[0].song}">
      <Record song={@standings[0].song} class="record"/>
      <div>
        <h3>"That's our summer!"</h3>
        <p>{last_word(game.puzzle.answer, game.singles)}</p>
      </div>
    </header>
    <ol aria-label="Points for the summer">
      for standing in @standings {
        <li class="song-{standing.song}">
          <span>{game.title_of(standing.song)}</span>
          <span class="bar" style.width="{100 * standing.points / @standings[0].points}%"></span>
          <b>"{standing.points}"</b>
        </li>
      }
    </ol>
    <small>
      "A week at number one earns {game.shape.positions} points, and each place below it one less."
    </small>
    <footer>
      <a class="button primary" href={address_of(game.tape.along(1))}>
        "Play another tape"
        <Icon name={icons.arrow_right}/>
      </a>
      <button on.click={if countdown.is_playing { countdown.stop() } else { countdown.start() }}>
        <Icon name={icons.music}/>
        if countdown.is_playing { "Stop" } else { "Hear the chart" }
      </button>
    </footer>
  </section>
}

fn last_word(chart: Chart, singles: [Single]) -> Text {
  best = biggest_hit(chart)
    else return "It's a dead heat at the top, so they'll have to share the crown."
  single = singles[best]
  "The biggest hit of them all was {single.title}, by {single.artist}."
}
