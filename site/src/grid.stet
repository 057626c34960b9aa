// The grid of positions by week, with the songs' lines behind it.
import ./artwork { Record }
import ./board { Cell, Mark }
import ./chart { Song, week_count }
import ./countdown
import ./game
import ./keyboard
import ./lines { cell_size, moves_on }
import ./options { Spot }
import ./rulings { Ruling }
import ./singles { letter_of }
import ./tools { Target, Tray }

pub view Grid() {
  // The Tab key stops at just one square or tray, and the arrow keys reach the rest.
  var tab_stop = Target.square(Cell { week: 0, position: 1 })

  // A restored chart has no trays, and the Tab key mustn't lose its way into the grid.
  task leave_trays {
    run while game.is_solved

    if @tab_stop is :tray(week, _) {
      @tab_stop = :square(Cell { week, position: game.shape.positions })
    }
  }

  <div class="chart" class.solved={game.is_solved}>
    <Lines/>
    <div role="grid" aria-label="Chart positions by week">
      <div role="row" class="weeks">
        <span role="columnheader"><span class="sr-only">"Position"</span></span>
        for week in 0..week_count {
          <span role="columnheader">"Week {week + 1}"</span>
        }
      </div>
      for position in 1..=game.shape.positions {
        <div role="row" class="positions">
          <span role="rowheader">"{position}"</span>
          for week in 0..week_count {
            <div role="gridcell">
              <Square cell={Cell { week, position }} tab_stop={edit @tab_stop}/>
            </div>
          }
        </div>
      }
      if not game.is_solved {
        <Trays tray={:ins} tab_stop={edit @tab_stop}/>
        <Trays tray={:outs} tab_stop={edit @tab_stop}/>
      }
    </div>
  </div>
}

view Lines() {
  <svg
    class="lines"
    viewBox="0 0 {week_count * cell_size} {game.shape.positions * cell_size}"
    preserveAspectRatio="none"
    aria-hidden="true"
  >
    for move in moves_on(game.board, game.shape) key (move.song, move.week) {
      <path
        class="song-{move.song}"
        class.tail={move.is_tail()}
        class.held={game.held == move.song}
        d={move.path(game.shape)}
      />
    }
    // These come last, so that no other line crosses them.
    for climb in game.saluted key (climb.song, climb.week) {
      <g class="saluted song-{climb.song}">
        <path class="outline" d={climb.path(game.shape)}/>
        <path class="gap" d={climb.path(game.shape)}/>
        <path class.held={game.held == climb.song} d={climb.path(game.shape)}/>
      </g>
    }
  </svg>
}

view Control(target: Target, edit tab_stop: Target, children: view(), ...button) {
  <button
    id={keyboard.id_of(target)}
    tabindex={if @tab_stop == target { 0 } else { -1 }}
    on.focus={@tab_stop = target}
    on.keydown={keyboard.press_in(target, event)}
    on.click={game.use(:click, game.tool, target)}
    on.dragover.prevent={}
    on.drop.prevent={game.drop_on(target)}
    ...
  >
    children()
  </button>
}

view Square(cell: Cell, edit tab_stop: Target) {
  live song = game.board.song_at(cell)
  live notes = game.board.notes_at(cell)
  live strikes = game.board.strikes_at(cell)

  <Control
    target={:square(cell)}
    tab_stop={edit @tab_stop}
    class="plain square"
    class.hinted={game.hint?.cell() == cell}
    class.sounding={countdown.sounding == cell}
    class.wrong={@song is some(song) and game.comebacks.has(Spot { song, week: cell.week })}
    aria-label="Week {cell.week + 1}, number {cell.position}: {contents(cell)}"
    on.contextmenu.prevent={game.use(:click, :pencil, :square(cell))}
  >
    if @song is some(song) {
      <span key={song} class="placed song-{song}" class.held={game.held == song}>
        <Record song={song} class="record"/>
        <span class="caption">{game.title_of(song)}</span>
      </span>
      if @strikes.has(song) { <Letter ruling={Mark { cell, song }.strike()}/> }
    } else if @notes.is_empty() and @strikes.is_empty() {
      <span class="socket">
        if game.tool == :place and game.held is some(held) {
          <Record song={held} class="preview song-{held}"/>
        }
      </span>
    } else {
      <span class="notes" class.crowded={@notes.size + @strikes.size > 6}>
        for song in @notes {
          <span class="note song-{song}" class.held={game.held == song}>{letter_of(song)}</span>
        }
        for song in @strikes { <Letter ruling={Mark { cell, song }.strike()}/> }
      </span>
    }
  </Control>
}

view Trays(tray: Tray, edit tab_stop: Target) {
  <div role="row" class="trays">
    <span role="gridcell" class="label">{tray.label}</span>
    for week in 0..week_count {
      rulings =
        game.board.songs_ruled(week, tray.kind).map(song => Ruling { song, week, kind: tray.kind })
      <div role="gridcell">
        <Control
          target={:tray(week, tray)}
          tab_stop={edit @tab_stop}
          class="plain tray"
          class.crowded={rulings.size > 4}
          style.--count={rulings.size}
          class.hinted={game.hint is some(:wrong_ruling(wrong)) and rulings.has(wrong)}
          class.wrong={rulings.any(ruling => fault_in(ruling) is not none)}
          aria-label="Week {week + 1}, {tray.label}: {spoken(rulings)}"
        >
          for ruling in rulings key ruling.song { <Letter ruling={ruling}/> }
        </Control>
      </div>
    }
  </div>
}

view Letter(ruling: Ruling) {
  <span
    class="ruling song-{ruling.song}"
    class.struck={ruling.kind is :struck(_)}
    class.ruled-in={ruling.kind == :ruled_in}
    class.ruled-out={ruling.kind == :ruled_out}
    class.wrong={fault_in(ruling) is not none}
    class.revealed={game.revealed.has(ruling)}
  >
    {letter_of(ruling.song)}
  </span>
}

// Why a ruling is red, in words for those who can't see that.
fn fault_in(ruling: Ruling) -> Text? {
  if game.clashes.has(ruling) { return "against your records" }
  is_back = game.comebacks.has(Spot { song: ruling.song, week: ruling.week })
  if is_back and ruling.kind == :ruled_in { "back after dropping out" } else { none }
}

fn spoken(rulings: [Ruling]) -> Text {
  if rulings.is_empty() { return "none" }
  rulings
    .map(ruling => {
      game.title_of(ruling.song) + if fault_in(ruling) is some(fault) { " ({fault})" } else { "" }
    })
    .join(", ")
}

fn contents(cell: Cell) -> Text {
  (notes, strikes) = (game.board.notes_at(cell), game.board.strikes_at(cell))
  if game.board.song_at(cell) is some(song) {
    return game.title_of(song) + if strikes.has(song) { ", against your strike" } else { "" }
  }

  guesses = if notes.is_empty() { "empty" } else { "maybe {titles_of(notes).join(" or ")}" }
  if strikes.is_empty() { guesses } else { "{guesses}; struck: {titles_of(strikes).join(", ")}" }
}

fn titles_of(songs: [Song]) -> List<Text> { songs.map(song => game.title_of(song)) }
