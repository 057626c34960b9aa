// The end of the tape, which is heard once the chart is restored.
import icons { Icon }
import ./artwork { Record }
import ./chart { Chart, Week }
import ./countdown
import ./game
import ./lines { Move }
import ./phrases { week_name, weeks_name }
import ./shelf { address_of }
import ./singles { Single }
import ./standings { biggest_hit, standings_of }
import ./wording { counted }

pub view SignOff() {
  live standings = standings_of(game.puzzle.answer)

  <section id="sign-off" class="dark" on.mount={come_into_view()}>
    <header id="host-words" class="song-{@standings[0].song}">
      <Record song={@standings[0].song} class="record"/>
      <div>
        <h3>"That's our summer!"</h3>
        <p>{last_word(game.puzzle.answer, game.singles)}</p>
      </div>
      if salute(game.saluted, game.singles) is some(words) { <p class="salute">{words}</p> }
    </header>
    <ol aria-label="Points for the summer">
      for standing in @standings {
        <li class="song-{standing.song}">
          <span>{game.title_of(standing.song)}</span>
          <span class="bar" style.width="{100 * standing.points / @standings[0].points}%"></span>
          <b>"{standing.points}"</b>
        </li>
      }
    </ol>
    <small>
      "A week at number one earns {game.shape.positions} points, and each place below it one less."
    </small>
    <footer>
      <a class="button primary" href={address_of(game.tape.along(1))}>
        "Play another tape"
        <Icon name={icons.arrow_right}/>
      </a>
      <button on.click={if countdown.is_playing { countdown.stop() } else { countdown.start() }}>
        <Icon name={icons.music}/>
        if countdown.is_playing { "Stop" } else { "Hear the chart" }
      </button>
    </footer>
  </section>
}

// If there isn't room for all of the sign-off, the host's words come first.
fn come_into_view() {
  Window.scroll_into_view("sign-off")
  Window.scroll_into_view("host-words")
}

fn last_word(chart: Chart, singles: [Single]) -> Text {
  best = biggest_hit(chart)
    else return "It's a dead heat at the top, so they'll have to share the crown."
  single = singles[best]
  "The biggest hit of them all was {single.title}, by {single.artist}."
}

// The host says "biggest" only when there's no tie, even between two climbs by one song.
fn salute(climbs: [Move], singles: [Single]) -> Text? {
  first = try climbs.first()
  places = counted(first.places_gained(), "place")
  if climbs.size == 1 {
    title = singles[first.song].title
    return "The summer's biggest climb was {title}, up {places} in {week_name(first.week)}."
  }

  var mentions = List<Text>()
  for song, single in singles {
    weeks: List<Week> = climbs.filter(climb => climb.song == song).map(climb => climb.week)
    if not weeks.is_empty() { mentions.push("{single.title} in {weeks_name(weeks)}") }
  }

  // Some titles have a comma.
  "The climbing honors are shared, at {places} each: {mentions.join("; ")}."
}
