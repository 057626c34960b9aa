// What the host can say about a chart, and exactly what each remark means.
import ./chart { Chart, LaterWeek, Place, Position, Song, Week, max_songs, off_chart, week_count }

pub data Remark { song: Song, news: News }

// A move up the chart is positive.
pub type Distance = Int where -5 <= it <= 5
pub type WeekCount = Int where 0 <= it <= week_count

pub type News =
  | sits(week: Week, position: Position)
  | enters(week: LaterWeek)
  | enters_at(week: LaterWeek, position: Position)
  | drops_out(week: LaterWeek)
  | climbs(week: LaterWeek)
  | falls(week: LaterWeek)
  | moves(week: LaterWeek, distance: Distance)
  | wins(week: LaterWeek, honor: Honor)
  | stays(week: LaterWeek, position: Position, since: Week)
  | swaps(week: LaterWeek, rival: Song)
  | replaces(week: LaterWeek, rival: Song)
  | beats(week: Week, rival: Song)
  | just_beats(week: Week, rival: Song)
  | peaks(position: Position)
  | lasts(weeks: WeekCount)
  | reigns(weeks: WeekCount)
  | never_above(rival: Song)

pub type Honor = biggest_climber | biggest_faller | highest_entry

// How well a song did at what an honor is for. It's 0 if the song isn't in the running.
pub fn Honor.score(self, before: Place, now: Place) -> Int {
  match self {
    :biggest_climber => if now < before < off_chart { before - now } else { 0 }
    :biggest_faller => if before < now < off_chart { now - before } else { 0 }
    :highest_entry => if before == off_chart { off_chart - now } else { 0 }
  }
}

pub fn Remark.is_true_of(self, chart: Chart) -> Bool {
  run = chart.runs[@song]
  match @news {
    :sits(week, position) => run[week] == position
    :enters(week) => run[week - 1] == off_chart and run[week] != off_chart
    :enters_at(week, position) => run[week - 1] == off_chart and run[week] == position
    :drops_out(week) => run[week - 1] != off_chart and run[week] == off_chart
    :climbs(week) => run[week] < run[week - 1] < off_chart
    :falls(week) => run[week - 1] < run[week] < off_chart
    :moves(week, distance) =>
      max(run[week - 1], run[week]) < off_chart and run[week - 1] - run[week] == distance
    :wins(week, honor) => wins_alone(chart, @song, week, honor)
    :stays(week, position, since) => (since == 0 or run[since - 1] != position)
      and every held in since..=week { run[held] == position }
    :swaps(week, rival) =>
      replaces(chart, @song, rival, week) and replaces(chart, rival, @song, week)
    :replaces(week, rival) => replaces(chart, @song, rival, week)
    :beats(week, rival) => run[week] < chart.place(rival, week) < off_chart
    :just_beats(week, rival) =>
      run[week] + 1 == chart.place(rival, week) and chart.lists(rival, week)
    :peaks(position) =>
      run.count(place => place == position) > 0 and run.all(place => place >= position)
    :lasts(weeks) => run.count(place => place != off_chart) == weeks
    :reigns(weeks) => run.count(place => place == 1) == weeks
    :never_above(rival) => every week in 0..week_count {
      not (run[week] < chart.place(rival, week) < off_chart)
    }
  }
}

pub fn Honor.score_on(self, chart: Chart, song: Song, week: LaterWeek) -> Int {
  @score(chart.place(song, week - 1), chart.place(song, week))
}

fn wins_alone(chart: Chart, song: Song, week: LaterWeek, honor: Honor) -> Bool {
  best = honor.score_on(chart, song, week)
  best > 0
    and every other in 0..max_songs { other == song or honor.score_on(chart, other, week) < best }
}

fn replaces(chart: Chart, song: Song, rival: Song, week: LaterWeek) -> Bool {
  chart.lists(song, week) and chart.place(song, week) == chart.place(rival, week - 1)
}

// The week in which the host said this, or none if it looks back on the whole summer.
pub fn Remark.week(self) -> Week? {
  match @news {
    :sits(week, _) | :beats(week, _) | :just_beats(week, _) => week
    :enters(week) | :enters_at(week, _) | :drops_out(week) | :climbs(week) | :falls(week) => week
    :moves(week, _) | :wins(week, _) | :stays(week, _, _) => week
    :swaps(week, _) | :replaces(week, _) => week
    :peaks(_) | :lasts(_) | :reigns(_) | :never_above(_) => none
  }
}

pub fn Remark.rival(self) -> Song? {
  match @news {
    :swaps(_, rival) | :replaces(_, rival) | :never_above(rival) => rival
    :beats(_, rival) | :just_beats(_, rival) => rival
    else => none
  }
}

pub fn Remark.names(self, song: Song) -> Bool { @song == song or @rival() == song }

// The host's rules, stated without the scores that the code uses to keep them.

spec fn can_say(chart: Chart, song: Song, news: News) -> Bool {
  Remark { song, news }.is_true_of(chart)
}

spec fn places_gained(chart: Chart, song: Song, week: LaterWeek) -> Int {
  chart.place(song, week - 1) - chart.place(song, week)
}

pub proof fn a_new_entry_is_never_a_climber(
  chart: Chart,
  song: Song,
  week: LaterWeek,
  distance: Distance,
) {
  require not chart.lists(song, week - 1)

  claim not can_say(chart, song, :climbs(week))
  claim not can_say(chart, song, :moves(week, distance))
  claim not can_say(chart, song, :wins(week, :biggest_climber))
}

pub proof fn an_honor_is_never_tied(chart: Chart, song: Song, other: Song, week: LaterWeek) {
  require other != song and chart.lists(other, week)

  claim if can_say(chart, song, :wins(week, :biggest_climber)) and chart.lists(other, week - 1) {
    places_gained(chart, song, week) > max(0, places_gained(chart, other, week))
  }

  claim if can_say(chart, song, :wins(week, :biggest_faller)) and chart.lists(other, week - 1) {
    chart.lists(song, week)
      and places_gained(chart, song, week) < min(0, places_gained(chart, other, week))
  }

  claim if can_say(chart, song, :wins(week, :highest_entry)) and not chart.lists(other, week - 1) {
    not chart.lists(song, week - 1) and chart.place(song, week) < chart.place(other, week)
  }
}

// Without this, a chart that fits the host's words could be said to go against them.
pub proof fn a_clear_winner_has_the_honor(chart: Chart, song: Song, week: LaterWeek) {
  spec gain = places_gained(chart, song, week)

  claim can_say(chart, song, :wins(week, :biggest_climber))
    == (stays_on(chart, song, week) and gain > 0 and every other: Song {
      if other != song and stays_on(chart, other, week) { places_gained(chart, other, week) < gain }
    })

  claim can_say(chart, song, :wins(week, :biggest_faller))
    == (stays_on(chart, song, week) and gain < 0 and every other: Song {
      if other != song and stays_on(chart, other, week) { places_gained(chart, other, week) > gain }
    })

  claim can_say(chart, song, :wins(week, :highest_entry))
    == (is_new(chart, song, week) and every other: Song {
      if is_new(chart, other, week) { chart.place(song, week) <= chart.place(other, week) }
    })
}

spec fn stays_on(chart: Chart, song: Song, week: LaterWeek) -> Bool {
  chart.lists(song, week - 1) and chart.lists(song, week)
}

spec fn is_new(chart: Chart, song: Song, week: LaterWeek) -> Bool {
  not chart.lists(song, week - 1) and chart.lists(song, week)
}

pub proof fn dropping_out_is_not_falling(
  chart: Chart,
  song: Song,
  week: LaterWeek,
  distance: Distance,
) {
  require not chart.lists(song, week)

  claim not can_say(chart, song, :falls(week))
  claim not can_say(chart, song, :moves(week, distance))
  claim not can_say(chart, song, :wins(week, :biggest_faller))
}

// A third straight week is never also a second or a fourth.
pub proof fn a_streak_is_exact(
  chart: Chart,
  song: Song,
  week: LaterWeek,
  position: Position,
  since: Week,
) {
  require since < week

  claim can_say(chart, song, :stays(week, position, since)) == every held: Week {
    if since - 1 <= held <= week { (chart.place(song, held) == position) == (held >= since) }
  }
}
