// Works out a chart as a patient player would, by crossing out places, and never by guessing.
import ./chart { Chart, Position, Shape, Song, Week, max_songs, off_chart, week_count }
import ./clues { Clue, all_hold }
import ./facts { Fact }
import ./options { Options, Spot }

// Whether a chart has this shape, keeps the rules, and makes all of these remarks true.
pub spec fn fits(chart: Chart, shape: Shape, clues: [Clue]) -> Bool {
  chart.shape == shape
    and chart.has_no_return()
    and every clue in clues { clue.remark.is_true_of(chart) }
}

// Crosses out places until neither the remarks nor the chart's rules cross out any more.
pub fn deduce(edit options: Options, shape: Shape, clues: [Clue]) {
  // It never crosses out a chart that fits.
  claim every chart: Chart {
    if (old options).admits(chart) and fits(chart, shape, clues) { options.admits(chart) }
  }

  loop {
    before = options
    use_clues(edit options, clues)
    use_rules(edit options, shape)
    if options == before { return }
  }
}

fn use_clues(edit options: Options, clues: [Clue]) {
  claim every chart: Chart {
    if (old options).admits(chart) and every clue in clues { clue.remark.is_true_of(chart) } {
      options.admits(chart)
    }
  }

  for clue in clues { use_clue(edit options, clue) }
}

pub fn use_clue(edit options: Options, clue: Clue) {
  claim every chart: Chart {
    if (old options).admits(chart) and clue.remark.is_true_of(chart) { options.admits(chart) }
  }

  use_facts(edit options, clue.facts)
}

fn use_facts(edit options: Options, facts: [Fact]) {
  claim every chart: Chart {
    if (old options).admits(chart) and all_hold(facts, chart) { options.admits(chart) }
  }

  for fact in facts {
    for spot in fact.spots() { try_each_place(edit options, fact, spot) }
  }
}

// Crosses out each of the spot's places that would make the fact false.
fn try_each_place(edit options: Options, fact: Fact, spot: Spot) {
  claim every chart: Chart {
    if (old options).admits(chart) and fact.holds(chart) { options.admits(chart) }
  }

  if options.settled(spot) is not none { return }
  for place in 1..=off_chart {
    if not options.allows(spot, place) { continue }
    var supposed = copy options
    supposed.settle(spot, place)
    if not fact.might_be(true, supposed) { options.rule_out(spot, place) }
  }
}

fn use_rules(edit options: Options, shape: Shape) {
  claim every chart: Chart {
    if (old options).admits(chart) and chart.shape == shape and chart.has_no_return() {
      options.admits(chart)
    }
  }

  for week in 0..week_count {
    for song in 0..shape.songs { keep_run_unbroken(edit options, Spot { song, week }) }
    for position in 1..=shape.positions { fill_position(edit options, week, position) }
  }
}

fn fill_position(edit options: Options, week: Week, position: Position) {
  claim every chart: Chart {
    if (old options).admits(chart) and position <= chart.shape.positions { options.admits(chart) }
  }

  if owner_of(options, week, position) is some(song) {
    options.award(Spot { song, week }, position)
  }
}

// A position belongs to a song that has nowhere else to be, or to the only song that can have it.
pub fn owner_of(options: Options, week: Week, position: Position) -> Song? {
  claim if result is some(song) {
    every chart: Chart {
      if options.admits(chart) and position <= chart.shape.positions {
        chart.place(song, week) == position
      }
    }
  }

  var candidate: Song = 0, candidates = 0
  for song in 0..max_songs {
    invariant every earlier in 0..song {
      if options.allows(Spot { song: earlier, week }, position) {
        candidates > 1 or (candidates == 1 and earlier == candidate)
      }
    }

    spot = Spot { song, week }
    if not options.allows(spot, position) { continue }
    if options.settled(spot) == position { return song }
    candidate = song
    candidates += 1
  }

  // The song that really has the position is one of the candidates.
  prove every chart: Chart {
    if options.admits(chart) and position <= chart.shape.positions {
      options.allows(Spot { song: chart.song_at(week, position), week }, position)
    }
  }

  if candidates == 1 { candidate } else { none }
}

pub fn use_no_return(edit options: Options, shape: Shape) {
  claim every chart: Chart {
    if (old options).admits(chart) and chart.has_no_return() { options.admits(chart) }
  }

  for week in 0..week_count {
    for song in 0..shape.songs { keep_run_unbroken(edit options, Spot { song, week }) }
  }
}

// Since a song never returns, it's on the chart between any two weeks that list it. And if it's
// missing from a week, it's missing from all the weeks on one side of that.
fn keep_run_unbroken(edit options: Options, spot: Spot) {
  claim every chart: Chart {
    if (old options).admits(chart) and chart.has_no_return() { options.admits(chart) }
  }

  is_listed_before = is_listed_during(options, spot.song, 0, spot.week)
  is_listed_after = is_listed_during(options, spot.song, spot.week + 1, week_count)
  if is_listed_before and is_listed_after {
    options.rule_out(spot, off_chart)
  } else if options.settled(spot) == off_chart {
    if is_listed_before { take_off(edit options, spot.song, spot.week + 1, week_count) }
    if is_listed_after { take_off(edit options, spot.song, 0, spot.week) }
  }
}

type WeekLimit = Int where 0 <= it <= week_count

fn is_listed_during(options: Options, song: Song, from: WeekLimit, to: WeekLimit) -> Bool {
  claim every chart: Chart {
    if result and options.admits(chart) {
      any week in from..to { chart.lists(song, week) }
    }
  }

  any week in from..to { not options.allows(Spot { song, week }, off_chart) }
}

fn take_off(edit options: Options, song: Song, from: WeekLimit, to: WeekLimit) {
  claim every chart: Chart {
    if (old options).admits(chart) and every week in from..to { not chart.lists(song, week) } {
      options.admits(chart)
    }
  }

  for week in from..to { options.settle(Spot { song, week }, off_chart) }
}
