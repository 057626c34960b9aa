// Charts that are written out by hand, for other tests to share.
import ./chart { Chart, Runs, Shape, Song, max_songs, off_chart, week_count }

pub const a: Song = 0
pub const b: Song = 1
pub const c: Song = 2
pub const d: Song = 3
pub const e: Song = 4
pub const f: Song = 5
pub const g: Song = 6

// Each word is a week, and has a letter for each song, from number one down.
pub fn runs_from(weeks: Str) -> Runs {
  var runs: Runs = [[off_chart; week_count]; max_songs]
  for week, word in weeks.words().list() {
    for row, letter in word.bytes { runs[letter - 'A'][week] = row + 1 }
  }

  runs
}

pub fn chart_from(weeks: Str, positions: Int, songs: Int) -> Chart? {
  Chart.of(Shape { positions, songs }, runs_from(weeks))
}

//   Week  1 2 3 4 5 6
//   No. 1 A C C F F E
//   No. 2 B B B G E F
//   No. 3 C A E C G C
//   No. 4 D E A E C G
pub fn summer() -> Chart {
  chart_from("ABCD CBAE CBEA FGCE FEGC EFCG", 4, 7) else panic("the sample breaks a rule")
}
