// Everything that the host would be willing to say about a chart.
import ./chart { Chart, LaterWeek, Place, Song, Week, off_chart, week_count }
import ./remarks { Honor, News, Remark }

// What a player may take for granted about a remark, beyond its being true.
pub spec fn is_fair(remark: Remark, chart: Chart) -> Bool {
  remark.song < chart.shape.songs
    and makes_sense(remark.news, remark.song, chart)
    and is_as_it_sounds(remark, chart)
}

// A rival is another of the chart's songs, and a streak is at least two weeks long.
spec fn makes_sense(news: News, song: Song, chart: Chart) -> Bool {
  (if Remark { song, news }.rival() is some(rival) { rival < chart.shape.songs and rival != song })
    and if news is :stays(week, _, since) { since < week }
}

spec fn is_as_it_sounds(remark: Remark, chart: Chart) -> Bool {
  song = remark.song
  match remark.news {
    :wins(week, honor) => any other in 0..chart.shape.songs {
      other != song and is_in_the_running(chart, other, week, honor)
    }
    :stays(_, position, since) => every earlier in 0..since {
      chart.place(song, earlier) != position
    }
    :never_above(rival) => every week in 0..week_count {
      chart.place(song, week) >= chart.place(rival, week)
    }
    else => true
  }
}

spec fn is_in_the_running(chart: Chart, song: Song, week: LaterWeek, honor: Honor) -> Bool {
  (before, now) = (chart.place(song, week - 1), chart.place(song, week))
  now != off_chart and match honor {
    :biggest_climber => before != off_chart and now < before
    :biggest_faller => now > before
    :highest_entry => before == off_chart
  }
}

pub fn fair_remarks(chart: Chart) -> List<Remark> {
  claim every remark in result { remark.is_true_of(chart) and is_fair(remark, chart) }

  var remarks = List<Remark>()
  for song in 0..chart.shape.songs {
    for news in ideas(chart, song) { remarks.push(Remark { song, news }) }
  }

  remarks.filter(remark => remark.is_true_of(chart) and not would_mislead(remark, chart))
}

// Some remarks are true to the letter, and still suggest something that isn't so.
fn would_mislead(remark: Remark, chart: Chart) -> Bool {
  claim if remark.is_true_of(chart) { result != is_as_it_sounds(remark, chart) }

  song = remark.song
  match remark.news {
    // "Biggest" and "highest" suggest that there was a runner-up.
    :wins(week, honor) => every other in 0..chart.shape.songs {
      other == song or honor.score_on(chart, other, week) == 0
    }
    // "A third week at number two" suggests that there was no earlier spell there.
    :stays(_, position, since) => chart.runs[song][..since].has(position)
    // A song that's on the chart could be said to be above one that isn't.
    :never_above(rival) => any week in 0..week_count {
      chart.lists(song, week) and not chart.lists(rival, week)
    }
    else => false
  }
}

// Things that might be said of a song, most of which aren't true.
fn ideas(chart: Chart, song: Song) -> List<News> {
  claim every news in result { makes_sense(news, song, chart) }

  var rivals = List<Song>()
  for rival in 0..chart.shape.songs {
    if rival != song { rivals.push(rival) }
  }

  var found = rivals.map(rival => News.never_above(rival))
  for position in 1..=chart.shape.positions { found.push(:peaks(position)) }
  for weeks in 1..=week_count { found.extend([News.lasts(weeks), :reigns(weeks)]) }
  for week in 0..week_count { found.append(placings(chart, week, rivals)) }
  for week in 1..week_count { found.append(changes(chart, song, week, rivals)) }
  found
}

spec fn are_rivals_of(song: Song, rivals: [Song], chart: Chart) -> Bool {
  every rival in rivals { rival < chart.shape.songs and rival != song }
}

fn placings(chart: Chart, week: Week, rivals: [Song]) -> List<News> {
  claim every song: Song {
    if are_rivals_of(song, rivals, chart) {
      every news in result { makes_sense(news, song, chart) }
    }
  }

  var found = List<News>()
  for position in 1..=chart.shape.positions { found.push(:sits(week, position)) }
  for rival in rivals {
    found.extend([News.beats(week, rival), :just_beats(week, rival)])
  }

  found
}

fn changes(chart: Chart, song: Song, week: LaterWeek, rivals: [Song]) -> List<News> {
  claim if are_rivals_of(song, rivals, chart) {
    every news in result { makes_sense(news, song, chart) }
  }

  var found: List<News> = [:enters(week), :drops_out(week), :climbs(week), :falls(week)]
  for honor in Honor.all { found.push(:wins(week, honor)) }
  for distance in -5..=5 { found.push(:moves(week, distance)) }
  for position in 1..=chart.shape.positions {
    found.push(:enters_at(week, position))
    for since in 0..week { found.push(:stays(week, position, since)) }
  }

  for rival in rivals {
    found.push(:replaces(week, rival))
    if song < rival { found.push(:swaps(week, rival)) }
  }

  found
}
