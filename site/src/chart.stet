// A summer's record chart, and the rules that every chart keeps.

pub const week_count = 6
pub const max_songs = 10
pub const max_positions = 6

// The place of a song that isn't on the chart. It's below every position, so places compare simply.
pub const off_chart = 7

// Weeks and songs count from 0. Positions count from 1, as they do on the radio.
pub type Week = Int where 0 <= it < week_count
pub type LaterWeek = Int where 1 <= it < week_count
pub type Song = Int where 0 <= it < max_songs
pub type Position = Int where 1 <= it <= max_positions
pub type Place = Int where 1 <= it <= off_chart

// How many positions a chart has, and how many songs compete for them.
pub data Shape { positions: Position, songs: Int } where 1 <= songs <= max_songs

// One song's place in each week.
pub type Run = [Place; week_count]
pub type Runs = [Run; max_songs]

pub type Chart { pub readonly shape: Shape, pub readonly runs: Runs }
  claim stays_within(@shape, @runs)
  // Each week has exactly one song per position.
  claim every week: Week { has_no_gap(@shape, @runs, week) and has_no_tie(@runs, week) }

// A song that drops out never returns. Chart.of and Puzzle keep this rule, and not the type, so
// that a claim about every Chart shows that a deduction doesn't lean on it.
pub spec fn Chart.has_no_return(self) -> Bool {
  every song: Song { never_returns(@runs[song]) }
}

spec fn stays_within(shape: Shape, runs: Runs) -> Bool {
  every song: Song, week: Week {
    if runs[song][week] != off_chart { song < shape.songs and runs[song][week] <= shape.positions }
  }
}

spec fn has_no_gap(shape: Shape, runs: Runs, week: Week) -> Bool {
  every position: Position {
    if position <= shape.positions {
      any song: Song { runs[song][week] == position }
    }
  }
}

spec fn has_no_tie(runs: Runs, week: Week) -> Bool {
  every song: Song, other: Song {
    if runs[song][week] == runs[other][week] { song == other or runs[song][week] == off_chart }
  }
}

spec fn never_returns(run: Run) -> Bool {
  every early: Week, week: Week, late: Week {
    if early < week < late and run[early] != off_chart and run[week] == off_chart {
      run[late] == off_chart
    }
  }
}

// Returns none if the runs break a rule. There's no other way to make a Chart.
pub fn Chart.of(shape: Shape, runs: Runs) -> Chart? {
  claim if result is some(chart) {
    chart.shape == shape and chart.runs == runs and chart.has_no_return()
  }

  if not fits_shape(shape, runs) { return none }
  for week in 0..week_count {
    if not is_full(shape, runs, week) or not is_untied(runs, week) { return none }
  }

  for song in 0..max_songs {
    if not is_unbroken(runs[song]) { return none }
  }

  Chart { shape, runs }
}

pub fn Chart.place(self, song: Song, week: Week) -> Place { @runs[song][week] }

pub fn Chart.lists(self, song: Song, week: Week) -> Bool { @place(song, week) != off_chart }

pub fn Chart.song_at(self, week: Week, position: Position) -> Song {
  require position <= @shape.positions

  claim never panics
  claim every song: Song { (@place(song, week) == position) == (song == result) }

  for song in 0..@shape.songs {
    if @place(song, week) == position { return song }
  }

  panic("a chart fills every position")
}

// The top so many positions have no more songs than that.
pub proof fn one_song_per_position(chart: Chart, week: Week, top: Int) {
  require 0 <= top <= chart.shape.positions

  claim range_list(0, max_songs).count(song => chart.place(song, week) <= top) <= top

  if top > 0 {
    one_song_per_position(chart, week, top - 1)
    count_differs_at(
      range_list(0, max_songs),
      chart.song_at(week, top),
      song => chart.place(song, week) <= top,
      song => chart.place(song, week) <= top - 1,
    )
  }
}

fn fits_shape(shape: Shape, runs: Runs) -> Bool {
  claim result == stays_within(shape, runs)

  every song in 0..max_songs {
    every week in 0..week_count {
      runs[song][week] == off_chart or (song < shape.songs and runs[song][week] <= shape.positions)
    }
  }
}

fn is_full(shape: Shape, runs: Runs, week: Week) -> Bool {
  claim result == has_no_gap(shape, runs, week)

  every position in 1..=shape.positions {
    any song in 0..max_songs { runs[song][week] == position }
  }
}

fn is_untied(runs: Runs, week: Week) -> Bool {
  claim result == has_no_tie(runs, week)

  every song in 0..max_songs {
    every other in 0..max_songs {
      song == other or runs[song][week] == off_chart or runs[song][week] != runs[other][week]
    }
  }
}

fn is_unbroken(run: Run) -> Bool {
  claim result == never_returns(run)

  every week in 0..week_count {
    run[week] != off_chart
      or (every early in 0..week { run[early] == off_chart })
      or (every late in week..week_count { run[late] == off_chart })
  }
}
