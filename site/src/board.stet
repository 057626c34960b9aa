// The player's own copy of the chart, with its records, its rulings and its pencil notes.
import json { Json }
import ./chart {
  Chart, Place, Position, Shape, Song, Week, max_positions, max_songs, off_chart,
  one_song_per_position, week_count,
}
import ./clues { Clue, Verdict }
import ./options { Options, Spot }
import ./rulings { Kind, Ruling }

pub data Cell { week: Week, position: Position }
pub Cell is Json

// A chart's cells, a week at a time.
pub fn cells_of(shape: Shape) -> List<Cell> {
  claim every cell: Cell { result.has(cell) == (cell.position <= shape.positions) }

  var cells = List<Cell>()
  for week in 0..week_count {
    for position in 1..=shape.positions { cells.push(Cell { week, position }) }
  }

  cells
}

pub data Mark { cell: Cell, song: Song }
pub Mark is Json

// Whether a chart of this shape has the mark's song and its square.
pub fn Mark.is_within(self, shape: Shape) -> Bool {
  claim result == (@song < shape.songs and cells_of(shape).has(@cell))

  @song < shape.songs and @cell.position <= shape.positions
}

// The ruling that says this mark is wrong.
pub fn Mark.strike(self) -> Ruling {
  Ruling { song: @song, week: @cell.week, kind: :struck(@cell.position) }
}

pub type Board {
  pub readonly records: List<Mark> = [],
  notes: List<Mark> = [],
  pub readonly rulings: List<Ruling> = [],
}
  // No position has two songs, and no song has two positions in one week.
  // allow(slow-guard): A board has at most 36 records.
  claim every record in @records {
    every other in @records {
      if record.cell.week == other.cell.week {
        (record.cell == other.cell) == (record.song == other.song)
      }
    }
  }
  // No song is both In and Out in one week.
  // allow(slow-guard): A board has at most 60 Ins.
  claim every ruling in @rulings {
    ruling.kind != :ruled_in or not @rulings.has(Ruling { ..ruling, kind: :ruled_out })
  }

pub Board is Json

pub fn Board.new() -> Board { Board {} }

pub fn Board.showing(chart: Chart) -> Board {
  claim result.shows(chart) and result.is_within(chart.shape) and result.rulings.is_empty()

  var board = Board()
  for cell in cells_of(chart.shape) {
    board.place(Mark { cell, song: chart.song_at(cell.week, cell.position) })
  }

  board
}

pub spec fn Board.is_within(self, shape: Shape) -> Bool {
  (every record in @records { record.is_within(shape) })
    and (every note in @notes { note.is_within(shape) })
    and every ruling in @rulings { ruling.is_within(shape) }
}

// Leaves out the marks that a chart of this shape has no song or no square for.
pub fn Board.trimmed_to(self, shape: Shape) -> Board {
  claim result.is_within(shape)
  claim every mark: Mark {
    result.records.has(mark) == (@records.has(mark) and mark.is_within(shape))
      and result.notes.has(mark) == (@notes.has(mark) and mark.is_within(shape))
  }

  claim every ruling: Ruling {
    result.rulings.has(ruling) == (@rulings.has(ruling) and ruling.is_within(shape))
  }

  claim if @is_within(shape) { result == self }

  Board {
    records: @records.filter(record => record.is_within(shape)),
    notes: @notes.filter(note => note.is_within(shape)),
    rulings: @rulings.filter(ruling => ruling.is_within(shape)),
  }
}

pub fn Board.is_empty(self) -> Bool {
  @records.is_empty() and @notes.is_empty() and @rulings.is_empty()
}

pub fn Board.song_at(self, cell: Cell) -> Song? {
  claim every song: Song { (result == song) == @records.has(Mark { cell, song }) }

  @records.first_where(record => record.cell == cell)?.song
}

pub spec fn Board.puts(self, song: Song, week: Week, position: Position) -> Bool {
  @records.has(Mark { cell: Cell { week, position }, song })
}

pub fn Board.position_of(self, song: Song, week: Week) -> Position? {
  claim every position: Position { (result == position) == @puts(song, week, position) }

  (try @records.first_where(
    record => record.song == song and record.cell.week == week
  )).cell.position
}

// The record replaces any that's in its cell, and leaves any other cell that it had that week.
pub fn Board.place(edit self, mark: Mark) {
  claim @song_at(mark.cell) == mark.song
  claim every record in old @records { @records.has(record) or are_rivals(record, mark) }
  claim every record in @records { record == mark or (old @records).has(record) }
  claim @notes == old @notes and @rulings == old @rulings

  @records.retain(record => not are_rivals(record, mark))
  @records.push(mark)
}

// Takes away the cell's record, or its notes and strikes if it has no record.
pub fn Board.erase(edit self, cell: Cell) {
  spec had_record = old @song_at(cell) is not none
  claim every mark: Mark {
    @records.has(mark) == ((old @records).has(mark) and mark.cell != cell)
      and @notes.has(mark) == ((old @notes).has(mark) and (had_record or mark.cell != cell))
  }

  claim every ruling: Ruling {
    @rulings.has(ruling)
      == ((old @rulings).has(ruling)
        and (had_record or ruling != Mark { cell, song: ruling.song }.strike()))
  }

  if @song_at(cell) is none {
    @notes.retain(note => note.cell != cell)
    @rulings.retain(ruling => ruling.week != cell.week or ruling.kind != :struck(cell.position))
  }

  @records.retain(record => record.cell != cell)
}

// An In replaces an Out, and an Out replaces an In.
pub fn Board.make(edit self, ruling: Ruling) {
  claim every other: Ruling {
    @rulings.has(other)
      == (other == ruling or ((old @rulings).has(other) and not other.opposes(ruling)))
  }

  // No ruling moves a record, or stops a right chart from winning.
  claim @records == old @records and @notes == old @notes
  claim every chart: Chart { @shows(chart) == (old self).shows(chart) }

  @rulings.retain(other => other != ruling and not other.opposes(ruling))
  @rulings.push(ruling)
}

pub fn Board.withdraw(edit self, ruling: Ruling) {
  claim every other: Ruling {
    @rulings.has(other) == ((old @rulings).has(other) and other != ruling)
  }

  claim @records == old @records and @notes == old @notes

  @rulings.retain(other => other != ruling)
}

// The songs that have this kind of ruling in this week.
pub fn Board.songs_ruled(self, week: Week, kind: Kind) -> List<Song> {
  claim every song: Song {
    result.has(song) == @rulings.has(Ruling { song, week, kind })
  }

  var songs = List<Song>()
  for song in 0..max_songs {
    if @rulings.has(Ruling { song, week, kind }) { songs.push(song) }
  }

  songs
}

// A record covers its square's strikes, but for one that it goes against.
pub fn Board.strikes_at(self, cell: Cell) -> List<Song> {
  claim every song: Song {
    result.has(song)
      == (@rulings.has(Mark { cell, song }.strike())
        and (@song_at(cell) is none or @song_at(cell) == song))
  }

  placed = @song_at(cell)
  @songs_ruled(cell.week, :struck(cell.position)).filter(song => placed is none or placed == song)
}

// A note is pointless while its cell has a record, or its song has a position that week.
pub fn Board.has_room_for(self, note: Mark) -> Bool {
  claim result == (@song_at(note.cell) is none and @position_of(note.song, note.cell.week) is none)

  not @records.any(record => are_rivals(record, note))
}

pub fn Board.toggle_note(edit self, mark: Mark) {
  claim @records == old @records and @rulings == old @rulings
  claim every note: Mark {
    (@notes.has(note) != (old @notes).has(note)) == (note == mark)
  }

  if @notes.has(mark) { @notes.retain(note => note != mark) } else { @notes.push(mark) }
}

// Whether a strike or an Out keeps the mark's song out of its square.
pub fn Board.excludes(self, mark: Mark) -> Bool {
  claim result == any ruling in @rulings {
    ruling.song == mark.song
      and ruling.week == mark.cell.week
      and not ruling.kind.allows(mark.cell.position)
  }

  strike = mark.strike()
  @rulings.has(strike) or @rulings.has(Ruling { ..strike, kind: :ruled_out })
}

// Pointless notes are only hidden, so that they come back if a record or a ruling is taken off.
pub fn Board.notes_at(self, cell: Cell) -> List<Song> {
  claim every song: Song {
    result.has(song)
      == (@notes.has(Mark { cell, song })
        and @has_room_for(Mark { cell, song })
        and not @excludes(Mark { cell, song }))
  }

  claim every index in 1..result.size { result[index - 1] < result[index] }

  var songs = List<Song>()
  for song in 0..max_songs {
    note = Mark { cell, song }
    if @notes.has(note) and @has_room_for(note) and not @excludes(note) { songs.push(song) }
  }

  songs
}

fn are_rivals(mark: Mark, other: Mark) -> Bool {
  mark.cell == other.cell or (mark.song == other.song and mark.cell.week == other.cell.week)
}

// By the records alone, a song is off the chart only once the week is full without it.
fn Board.recorded_place(self, shape: Shape, song: Song, week: Week) -> Place? {
  claim every position: Position { (result == position) == @puts(song, week, position) }
  claim (result == off_chart) == (@is_week_full(shape, week) and @position_of(song, week) is none)
  claim every chart: Chart {
    if chart.shape == shape and @agrees_with(chart) and result is some(place) {
      chart.place(song, week) == place
    }
  }

  if @position_of(song, week) is some(position) { return position }
  if @is_week_full(shape, week) { off_chart } else { none }
}

// Whether the records go against this ruling, which then counts for nothing.
pub fn Board.clashes_with(self, shape: Shape, ruling: Ruling) -> Bool {
  claim result == match ruling.kind {
    :struck(position) => @puts(ruling.song, ruling.week, position)
    :ruled_in =>
      @is_week_full(shape, ruling.week) and @position_of(ruling.song, ruling.week) is none
    :ruled_out => @position_of(ruling.song, ruling.week) is not none
  }

  // It never blames a ruling that could be right along with the records.
  claim every chart: Chart {
    if chart.shape == shape and @agrees_with(chart) and ruling.is_right(chart) { not result }
  }

  @recorded_place(shape, ruling.song, ruling.week) is some(place) and not ruling.kind.allows(place)
}

fn Board.is_placed_or_in(self, song: Song, week: Week) -> Bool {
  claim result
    == ((any position: Position { @puts(song, week, position) })
      or @songs_ruled(week, :ruled_in).has(song))

  @position_of(song, week) is not none or @rulings.has(Ruling { song, week, kind: :ruled_in })
}

fn Board.count_placed_or_in(self, week: Week) -> Int {
  claim result == range_list(0, max_songs).count(song => @is_placed_or_in(song, week))

  var count = 0
  for song in 0..max_songs {
    if @is_placed_or_in(song, week) { count += 1 }
  }

  count
}

// Whether the other songs that are placed or In exactly fill the week. With too many, there's no
// telling which In is wrong.
fn Board.is_crowded_out(self, shape: Shape, song: Song, week: Week) -> Bool {
  claim every chart: Chart {
    if chart.shape == shape and @admits(chart) and result { not chart.lists(song, week) }
  }

  prove every chart: Chart {
    if chart.shape == shape
        and @admits(chart)
        and chart.lists(song, week)
        and not @is_placed_or_in(song, week) {
      @count_placed_or_in(week) < shape.positions
    }
  } by {
    leaves_room(self, chart, song, week)
  }

  not @is_placed_or_in(song, week) and @count_placed_or_in(week) == shape.positions
}

// If a song is on the chart, the others that are placed or In are too few to fill its week.
proof fn leaves_room(board: Board, chart: Chart, song: Song, week: Week) {
  require board.admits(chart) and chart.lists(song, week) and not board.is_placed_or_in(song, week)

  claim board.count_placed_or_in(week) < chart.shape.positions

  songs = range_list(0, max_songs)
  top = chart.shape.positions
  prove not board.is_week_full(chart.shape, week)
  prove every other in songs {
    if board.is_placed_or_in(other, week) { chart.place(other, week) <= top }
  }

  // Those songs and this one are all on the chart, which has no more songs than positions.
  count_differs_at(
    songs,
    song,
    other => other == song or board.is_placed_or_in(other, week),
    other => board.is_placed_or_in(other, week),
  )
  one_song_per_position(chart, week, top)
}

// A song is known to be off the chart where it's Out, or where the week is full without it, whether
// of records alone or of records and Ins.
pub fn Board.known_place(self, shape: Shape, song: Song, week: Week) -> Place? {
  claim every position: Position { (result == position) == @puts(song, week, position) }
  claim (result == off_chart)
    == (@position_of(song, week) is none
      and (@is_week_full(shape, week)
        or @rulings.has(Ruling { song, week, kind: :ruled_out })
        or (not @is_placed_or_in(song, week) and @count_placed_or_in(week) == shape.positions)))

  claim every chart: Chart {
    if chart.shape == shape and @admits(chart) and result is some(place) {
      chart.place(song, week) == place
    }
  }

  if @recorded_place(shape, song, week) is some(place) { return place }
  is_out = @rulings.has(Ruling { song, week, kind: :ruled_out })
  if is_out or @is_crowded_out(shape, song, week) { off_chart } else { none }
}

// Whether the song is placed that week, or is In and has room to be.
fn Board.lists(self, shape: Shape, song: Song, week: Week) -> Bool {
  claim result
    == (@position_of(song, week) is not none
      or (@rulings.has(Ruling { song, week, kind: :ruled_in }) and not @is_week_full(shape, week)))

  claim every chart: Chart {
    if chart.shape == shape and @admits(chart) and result { chart.lists(song, week) }
  }

  if @recorded_place(shape, song, week) is some(place) { return place != off_chart }
  @rulings.has(Ruling { song, week, kind: :ruled_in })
}

pub fn Board.is_week_full(self, shape: Shape, week: Week) -> Bool {
  claim result == every cell in cells_of(shape) { cell.week != week or @song_at(cell) is not none }

  every position in 1..=shape.positions { @song_at(Cell { week, position }) is not none }
}

// Whether a record or an In brings this song back after it has dropped out.
pub fn Board.is_comeback(self, shape: Shape, song: Song, week: Week) -> Bool {
  // It never blames a board that could still be finished within the rules.
  claim every chart: Chart {
    if chart.shape == shape and chart.has_no_return() and @admits(chart) { not result }
  }

  // It catches just the songs that are on both sides of a week that they're known to have missed.
  claim result == any earlier: Week, gap: Week {
    earlier < gap < week
      and @lists(shape, song, earlier)
      and @known_place(shape, song, gap) == off_chart
      and @lists(shape, song, week)
  }

  prove every earlier: Week, gap: Week {
    if earlier < gap and @lists(shape, song, earlier) {
      any before in 0..gap { @lists(shape, song, before) }
    }
  }

  @lists(shape, song, week) and any gap in 0..week {
    @known_place(shape, song, gap) == off_chart
      and any earlier in 0..gap { @lists(shape, song, earlier) }
  }
}

// Each song that's back, in each week that it's back, from the earliest.
pub fn Board.comebacks(self, shape: Shape) -> List<Spot> {
  claim every spot: Spot {
    result.has(spot) == @is_comeback(shape, spot.song, spot.week)
  }

  var spots = List<Spot>()
  for week in 0..week_count {
    for song in 0..max_songs {
      invariant every spot: Spot {
        spots.has(spot)
          == (@is_comeback(shape, spot.song, spot.week)
            and (spot.week < week or (spot.week == week and spot.song < song)))
      }

      if @is_comeback(shape, song, week) { spots.push(Spot { song, week }) }
    }
  }

  spots
}

pub fn Mark.is_right(self, chart: Chart) -> Bool {
  chart.place(@song, @cell.week) == @cell.position
}

pub spec fn Board.agrees_with(self, chart: Chart) -> Bool {
  every record in @records { record.is_right(chart) }
}

// Whether the chart fits the records, and the rulings that they don't go against.
pub spec fn Board.admits(self, chart: Chart) -> Bool {
  @agrees_with(chart)
    and every ruling in @rulings { @clashes_with(chart.shape, ruling) or ruling.is_right(chart) }
}

// What the records and rulings leave possible at a glance, with no reasoning from the remarks.
pub fn Board.options(self, shape: Shape) -> Options {
  claim every chart: Chart {
    if chart.shape == shape and @admits(chart) { result.admits(chart) }
  }

  var options = Options(shape)
  for record in @records {
    options.award(Spot { song: record.song, week: record.cell.week }, record.cell.position)
  }

  for ruling in @rulings {
    if not @clashes_with(shape, ruling) { ruling.narrow(edit options) }
  }

  options
}

// How each remark stands. Any verdict but open holds however the board is finished, even if a song
// returns, since reasoning from that rule is left to the player.
pub fn Board.verdicts(self, shape: Shape, clues: [Clue]) -> List<Verdict> {
  claim result.size == clues.size
  claim every chart: Chart {
    every index, clue in clues {
      if chart.shape == shape and @admits(chart) and result[index] != :open {
        clue.remark.is_true_of(chart) == (result[index] == :kept)
      }
    }
  }

  // Hints start from the same options, but don't count a week's Ins.
  var options = @options(shape)
  for song in 0..shape.songs {
    invariant every chart: Chart {
      if chart.shape == shape and @admits(chart) { options.admits(chart) }
    }

    for week in 0..week_count {
      if @is_crowded_out(shape, song, week) { options.settle(Spot { song, week }, off_chart) }
    }
  }

  clues.map(clue => clue.verdict(options))
}

// Whether the board is this chart, in full.
pub fn Board.shows(self, chart: Chart) -> Bool {
  claim result == every cell: Cell {
    if cell.position <= chart.shape.positions {
      @song_at(cell) is some(song) and chart.place(song, cell.week) == cell.position
    }
  }

  cells_of(chart.shape)
    .all(cell => @song_at(cell) is some(song) and Mark { cell, song }.is_right(chart))
}

pub proof fn a_winning_board_has_no_wrong_record(board: Board, chart: Chart) {
  require board.is_within(chart.shape) and board.shows(chart)

  claim board.agrees_with(chart)
}
