// The places that each song could still have in each week, partway through working out a chart.
import ./chart { Chart, Place, Position, Shape, Song, Week, max_songs, off_chart, week_count }

// One song in one week.
pub data Spot { song: Song, week: Week }

pub fn Spot.on(self, chart: Chart) -> Place { chart.place(@song, @week) }

fn Spot.index(self) -> Int { @song * week_count + @week }

const spot_count = max_songs * week_count
const every_place: u8 = 0b1111_1110

// Each spot has a bit for each place, since the solver copies these many thousands of times.
pub type Options { bits: [u8; spot_count] }

fn bit(place: Place) -> u8 { u8(1) << place }

// The options before anything is known but the chart's shape.
pub fn Options.new(shape: Shape) -> Options {
  claim every chart: Chart {
    if chart.shape == shape { result.admits(chart) }
  }

  var options = Options { bits: [every_place; spot_count] }
  for song in 0..max_songs {
    for week in 0..week_count {
      for place in 1..off_chart {
        if song >= shape.songs or place > shape.positions {
          options.rule_out(Spot { song, week }, place)
        }
      }
    }
  }

  options
}

pub fn Options.allows(self, spot: Spot, place: Place) -> Bool {
  (@bits[spot.index()] & bit(place)) != 0
}

// Whether this chart is still possible.
pub spec fn Options.admits(self, chart: Chart) -> Bool {
  every spot: Spot { @allows(spot, spot.on(chart)) }
}

// The spot's place, if only one is left.
pub fn Options.settled(self, spot: Spot) -> Place? {
  claim if result is some(only) {
    every place: Place { @allows(spot, place) == (place == only) }
  }

  for place in 1..=off_chart {
    if @bits[spot.index()] == bit(place) { return place }
  }

  none
}

pub fn Options.rule_out(edit self, spot: Spot, place: Place) {
  claim every chart: Chart {
    if (old self).admits(chart) and spot.on(chart) != place { @admits(chart) }
  }

  @bits[spot.index()] &= ~bit(place)
}

pub fn Options.settle(edit self, spot: Spot, place: Place) {
  claim every chart: Chart {
    if (old self).admits(chart) and spot.on(chart) == place { @admits(chart) }
  }

  @bits[spot.index()] = bit(place)
}

// Gives a position to one song, which shuts every other song out of it that week.
pub fn Options.award(edit self, spot: Spot, position: Position) {
  claim every chart: Chart {
    if (old self).admits(chart) and spot.on(chart) == position { @admits(chart) }
  }

  for song in 0..max_songs {
    if song != spot.song { @rule_out(Spot { song, week: spot.week }, position) }
  }

  @settle(spot, position)
}
