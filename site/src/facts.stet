// Every remark comes down to a few facts, of just five kinds, which are all that the solver knows.
import ./chart { Chart, LaterWeek, Place, Song, off_chart, week_count }
import ./options { Options, Spot }
import ./remarks { Distance, Honor, WeekCount }

pub type Fact =
  | within(spot: Spot, band: Band)
  | outside(spot: Spot, band: Band)
  | related(first: Spot, relation: Relation, second: Spot)
  | outscores(song: Song, rival: Song, week: LaterWeek, honor: Honor)
  | spends(song: Song, band: Band, least: WeekCount, most: WeekCount)

// A stretch of places, which includes both ends.
pub data Band { best: Place, worst: Place }

pub fn Band.has(self, place: Place) -> Bool { @best <= place <= @worst }

pub type Relation = above | not_above | above_by(Distance)

fn Relation.holds(self, first: Place, second: Place) -> Bool {
  match self {
    :above => first < second < off_chart
    :not_above => not (first < second < off_chart)
    :above_by(distance) => max(first, second) < off_chart and second - first == distance
  }
}

pub spec fn Fact.holds(self, chart: Chart) -> Bool {
  match self {
    :within(spot, band) => band.has(spot.on(chart))
    :outside(spot, band) => not band.has(spot.on(chart))
    :related(first, relation, second) => relation.holds(first.on(chart), second.on(chart))
    :outscores(song, rival, week, honor) =>
      honor.score_on(chart, song, week) > honor.score_on(chart, rival, week)
    :spends(song, band, least, most) =>
      least <= chart.runs[song].count(place => band.has(place)) <= most
  }
}

// Whether the fact might still turn out to be true, or to be false. A "no" is always right.
pub fn Fact.might_be(self, truth: Bool, options: Options) -> Bool {
  claim every chart: Chart {
    if options.admits(chart) and @holds(chart) == truth { result }
  }

  match self {
    :within(spot, band) => might_be_within(options, spot, band, truth)
    :outside(spot, band) => might_be_within(options, spot, band, not truth)
    :related(first, relation, second) => might_relate(options, first, relation, second, truth)
    :outscores(song, rival, week, honor) => {
      own = scores(options, song, week, honor)
      other = scores(options, rival, week, honor)
      if truth { own.most > other.least } else { own.least <= other.most }
    }
    :spends(song, band, least, most) => {
      weeks = weeks_within(options, song, band)
      if truth {
        weeks.least <= most and weeks.most >= least
      } else {
        weeks.least < least or weeks.most > most
      }
    }
  }
}

// The spots whose places decide this fact.
pub fn Fact.spots(self) -> List<Spot> {
  match self {
    :within(spot, _) | :outside(spot, _) => [spot]
    :related(first, _, second) => [first, second]
    :outscores(song, rival, week, _) => [
      Spot { song, week: week - 1 },
      Spot { song, week },
      Spot { song: rival, week: week - 1 },
      Spot { song: rival, week },
    ]
    :spends(song, _, _, _) => List.filled_by(week_count, week => Spot { song, week })
  }
}

fn might_be_within(options: Options, spot: Spot, band: Band, truth: Bool) -> Bool {
  claim every chart: Chart {
    if options.admits(chart) and band.has(spot.on(chart)) == truth { result }
  }

  any place in 1..=off_chart { options.allows(spot, place) and band.has(place) == truth }
}

fn might_relate(
  options: Options,
  first: Spot,
  relation: Relation,
  second: Spot,
  truth: Bool,
) -> Bool {
  claim every chart: Chart {
    if options.admits(chart) and relation.holds(first.on(chart), second.on(chart)) == truth {
      result
    }
  }

  any place in 1..=off_chart {
    options.allows(first, place) and any other in 1..=off_chart {
      options.allows(second, other) and relation.holds(place, other) == truth
    }
  }
}

data Limits { least: Int, most: Int }

fn scores(options: Options, song: Song, week: LaterWeek, honor: Honor) -> Limits {
  claim every chart: Chart {
    if options.admits(chart) {
      result.least <= honor.score_on(chart, song, week) <= result.most
    }
  }

  var least: Int = off_chart, most = 0
  for before in 1..=off_chart {
    if not options.allows(Spot { song, week: week - 1 }, before) { continue }
    for now in 1..=off_chart {
      if not options.allows(Spot { song, week }, now) { continue }
      score = honor.score(before, now)
      least = min(least, score)
      most = max(most, score)
    }
  }

  Limits { least, most }
}

fn weeks_within(options: Options, song: Song, band: Band) -> Limits {
  claim every chart: Chart {
    if options.admits(chart) {
      result.least <= chart.runs[song].count(place => band.has(place)) <= result.most
    }
  }

  var least = 0, most = 0
  for week in 0..week_count {
    if might_be_within(options, Spot { song, week }, band, true) { most += 1 }
    if not might_be_within(options, Spot { song, week }, band, false) { least += 1 }
  }

  Limits { least, most }
}
