// What a player can settle about a song, short of placing it.
import json { Json }
import ./chart { Chart, Place, Position, Shape, Song, Week, off_chart }
import ./options { Options, Spot }

pub type Kind = struck(position: Position) | ruled_in | ruled_out
pub Kind is Json

pub data Ruling { song: Song, week: Week, kind: Kind }
pub Ruling is Json

pub fn Kind.allows(self, place: Place) -> Bool {
  match self {
    :struck(position) => place != position
    :ruled_in => place != off_chart
    :ruled_out => place == off_chart
  }
}

pub fn Ruling.is_right(self, chart: Chart) -> Bool {
  claim result == match @kind {
    :struck(position) => chart.place(@song, @week) != position
    :ruled_in => chart.lists(@song, @week)
    :ruled_out => not chart.lists(@song, @week)
  }

  @kind.allows(chart.place(@song, @week))
}

// Crosses out the places that the ruling doesn't allow.
pub fn Ruling.narrow(self, edit options: Options) {
  claim every chart: Chart {
    if (old options).admits(chart) and @is_right(chart) { options.admits(chart) }
  }

  for place in 1..=off_chart {
    if not @kind.allows(place) { options.rule_out(Spot { song: @song, week: @week }, place) }
  }
}

// Whether a chart of this shape has the ruling's song, and any square that it names.
pub fn Ruling.is_within(self, shape: Shape) -> Bool {
  @song < shape.songs and not (@kind is :struck(position) and position > shape.positions)
}

// Whether one is an In and the other an Out, for the same song and week.
pub fn Ruling.opposes(self, other: Ruling) -> Bool {
  @song == other.song
    and @week == other.week
    and (@kind, other.kind) is (:ruled_in, :ruled_out) | (:ruled_out, :ruled_in)
}
