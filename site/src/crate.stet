// The tape's singles, for the player to pick from.
import ./artwork { Record, Sleeve }
import ./game

pub view Crate() {
  <div class="crate" class.crowded={game.shape.songs > 6} role="group" aria-label="Records">
    for song in 0..game.shape.songs {
      single = game.singles[song]
      <button
        class="plain song-{song}"
        aria-label="Pick up {single.title}"
        aria-pressed={game.held == song}
        draggable="true"
        on.dragstart={game.start_drag(song)}
        on.dragend={game.end_drag()}
        on.click={game.toggle_held(song)}
      >
        <span class="art">
          <Record song={song} class="record"/>
          <Sleeve song={song} class="sleeve"/>
        </span>
        <b>{single.title}</b>
        <small>{single.artist}</small>
      </button>
    }
  </div>
}
