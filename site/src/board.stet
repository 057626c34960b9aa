// The player's own copy of the chart, with its records, its rulings and its pencil notes. What
// follows from them is worked out in face_value.stet and head_count.stet.
import json { Json }
import ./chart { Chart, Position, Shape, Song, Week, max_songs, week_count }
import ./rulings { Kind, Ruling }

pub data Cell { week: Week, position: Position }
pub Cell is Json

// A chart's cells, a week at a time.
pub fn cells_of(shape: Shape) -> List<Cell> {
  claim every cell: Cell { result.has(cell) == (cell.position <= shape.positions) }

  var cells = List<Cell>()
  for week in 0..week_count {
    for position in 1..=shape.positions { cells.push(Cell { week, position }) }
  }

  cells
}

pub data Mark { cell: Cell, song: Song }
pub Mark is Json

// Whether a chart of this shape has the mark's song and its square.
pub fn Mark.is_within(self, shape: Shape) -> Bool {
  claim result == (@song < shape.songs and cells_of(shape).has(@cell))

  @song < shape.songs and @cell.position <= shape.positions
}

// Whether the two can't both stand, since they share a square, or a song and a week.
fn Mark.displaces(self, other: Mark) -> Bool {
  @cell == other.cell or (@song == other.song and @cell.week == other.cell.week)
}

// The ruling that says this mark is wrong.
pub fn Mark.strike(self) -> Ruling {
  Ruling { song: @song, week: @cell.week, kind: :struck(@cell.position) }
}

pub type Board {
  pub readonly records: List<Mark> = [],
  notes: List<Mark> = [],
  pub readonly rulings: List<Ruling> = [],
}
  // No position has two songs, and no song has two positions in one week.
  // allow(slow-guard): A board has at most 36 records.
  claim every record in @records {
    every other in @records {
      if record.cell.week == other.cell.week {
        (record.cell == other.cell) == (record.song == other.song)
      }
    }
  }
  // No song is both In and Out in one week.
  // allow(slow-guard): A board has at most 60 Ins.
  claim every ruling in @rulings {
    ruling.kind != :ruled_in or not @rulings.has(Ruling { ..ruling, kind: :ruled_out })
  }

pub Board is Json

pub fn Board.new() -> Board { Board {} }

pub fn Board.showing(chart: Chart) -> Board {
  claim result.shows(chart) and result.is_within(chart.shape) and result.rulings.is_empty()

  var board = Board()
  for cell in cells_of(chart.shape) {
    board.place(Mark { cell, song: chart.song_at(cell.week, cell.position) })
  }

  board
}

pub spec fn Board.is_within(self, shape: Shape) -> Bool {
  (every record in @records { record.is_within(shape) })
    and (every note in @notes { note.is_within(shape) })
    and every ruling in @rulings { ruling.is_within(shape) }
}

// Leaves out the marks that a chart of this shape has no song or no square for.
pub fn Board.trimmed_to(self, shape: Shape) -> Board {
  claim result.is_within(shape)
  claim every mark: Mark {
    result.records.has(mark) == (@records.has(mark) and mark.is_within(shape))
      and result.notes.has(mark) == (@notes.has(mark) and mark.is_within(shape))
  }

  claim every ruling: Ruling {
    result.rulings.has(ruling) == (@rulings.has(ruling) and ruling.is_within(shape))
  }

  claim if @is_within(shape) { result == self }

  Board {
    records: @records.filter(record => record.is_within(shape)),
    notes: @notes.filter(note => note.is_within(shape)),
    rulings: @rulings.filter(ruling => ruling.is_within(shape)),
  }
}

pub fn Board.is_empty(self) -> Bool {
  @records.is_empty() and @notes.is_empty() and @rulings.is_empty()
}

pub fn Board.song_at(self, cell: Cell) -> Song? {
  claim every song: Song { (result == song) == @records.has(Mark { cell, song }) }

  @records.first_where(record => record.cell == cell)?.song
}

pub spec fn Board.puts(self, song: Song, week: Week, position: Position) -> Bool {
  @records.has(Mark { cell: Cell { week, position }, song })
}

pub fn Board.position_of(self, song: Song, week: Week) -> Position? {
  claim every position: Position { (result == position) == @puts(song, week, position) }

  (try @records.first_where(
    record => record.song == song and record.cell.week == week
  )).cell.position
}

// The record replaces any that's in its cell, and leaves any other cell that it had that week.
pub fn Board.place(edit self, mark: Mark) {
  claim @song_at(mark.cell) == mark.song
  claim every record in old @records { @records.has(record) or mark.displaces(record) }
  claim every record in @records { record == mark or (old @records).has(record) }
  claim @notes == old @notes and @rulings == old @rulings

  @records.retain(record => not mark.displaces(record))
  @records.push(mark)
}

// Takes away the cell's record, or its notes and strikes if it has no record.
pub fn Board.erase(edit self, cell: Cell) {
  spec had_record = old @song_at(cell) is not none
  claim every mark: Mark {
    @records.has(mark) == ((old @records).has(mark) and mark.cell != cell)
      and @notes.has(mark) == ((old @notes).has(mark) and (had_record or mark.cell != cell))
  }

  claim every ruling: Ruling {
    @rulings.has(ruling)
      == ((old @rulings).has(ruling)
        and (had_record or ruling != Mark { cell, song: ruling.song }.strike()))
  }

  if @song_at(cell) is none {
    @notes.retain(note => note.cell != cell)
    @rulings.retain(ruling => ruling.week != cell.week or ruling.kind != :struck(cell.position))
  }

  @records.retain(record => record.cell != cell)
}

// An In replaces an Out, and an Out replaces an In.
pub fn Board.make(edit self, ruling: Ruling) {
  claim every other: Ruling {
    @rulings.has(other)
      == (other == ruling or ((old @rulings).has(other) and not other.opposes(ruling)))
  }

  // No ruling moves a record, or stops a right chart from winning.
  claim @records == old @records and @notes == old @notes
  claim every chart: Chart { @shows(chart) == (old self).shows(chart) }

  @rulings.retain(other => other != ruling and not other.opposes(ruling))
  @rulings.push(ruling)
}

pub fn Board.withdraw(edit self, ruling: Ruling) {
  claim every other: Ruling {
    @rulings.has(other) == ((old @rulings).has(other) and other != ruling)
  }

  claim @records == old @records and @notes == old @notes

  @rulings.retain(other => other != ruling)
}

// The songs that have this kind of ruling in this week.
pub fn Board.songs_ruled(self, week: Week, kind: Kind) -> List<Song> {
  claim every song: Song {
    result.has(song) == @rulings.has(Ruling { song, week, kind })
  }

  var songs = List<Song>()
  for song in 0..max_songs {
    if @rulings.has(Ruling { song, week, kind }) { songs.push(song) }
  }

  songs
}

// A record covers its square's strikes, but for one that it goes against.
pub fn Board.strikes_at(self, cell: Cell) -> List<Song> {
  claim every song: Song {
    result.has(song)
      == (@rulings.has(Mark { cell, song }.strike())
        and (@song_at(cell) is none or @song_at(cell) == song))
  }

  placed = @song_at(cell)
  @songs_ruled(cell.week, :struck(cell.position)).filter(song => placed is none or placed == song)
}

// A note is pointless while its cell has a record, or its song has a position that week.
pub fn Board.has_room_for(self, note: Mark) -> Bool {
  claim result == (@song_at(note.cell) is none and @position_of(note.song, note.cell.week) is none)

  not @records.any(record => note.displaces(record))
}

pub fn Board.toggle_note(edit self, mark: Mark) {
  claim @records == old @records and @rulings == old @rulings
  claim every note: Mark {
    (@notes.has(note) != (old @notes).has(note)) == (note == mark)
  }

  if @notes.has(mark) { @notes.retain(note => note != mark) } else { @notes.push(mark) }
}

// Whether a strike or an Out keeps the mark's song out of its square.
pub fn Board.excludes(self, mark: Mark) -> Bool {
  claim result == any ruling in @rulings {
    ruling.song == mark.song
      and ruling.week == mark.cell.week
      and not ruling.kind.allows(mark.cell.position)
  }

  strike = mark.strike()
  @rulings.has(strike) or @rulings.has(Ruling { ..strike, kind: :ruled_out })
}

// Pointless notes are only hidden, so that they come back if a record or a ruling is taken off.
pub fn Board.notes_at(self, cell: Cell) -> List<Song> {
  claim every song: Song {
    result.has(song)
      == (@notes.has(Mark { cell, song })
        and @has_room_for(Mark { cell, song })
        and not @excludes(Mark { cell, song }))
  }

  claim every index in 1..result.size { result[index - 1] < result[index] }

  var songs = List<Song>()
  for song in 0..max_songs {
    note = Mark { cell, song }
    if @notes.has(note) and @has_room_for(note) and not @excludes(note) { songs.push(song) }
  }

  songs
}

pub fn Mark.is_right(self, chart: Chart) -> Bool {
  chart.place(@song, @cell.week) == @cell.position
}

pub spec fn Board.agrees_with(self, chart: Chart) -> Bool {
  every record in @records { record.is_right(chart) }
}

// Whether the board is this chart, in full.
pub fn Board.shows(self, chart: Chart) -> Bool {
  claim result == every cell: Cell {
    if cell.position <= chart.shape.positions {
      @song_at(cell) is some(song) and chart.place(song, cell.week) == cell.position
    }
  }

  cells_of(chart.shape)
    .all(cell => @song_at(cell) is some(song) and Mark { cell, song }.is_right(chart))
}

pub proof fn a_winning_board_has_no_wrong_record(board: Board, chart: Chart) {
  require board.is_within(chart.shape) and board.shows(chart)

  claim board.agrees_with(chart)
}
