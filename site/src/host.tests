import random
import ./chart { Shape }
import ./samples { a, b, c, d, e, f, g, chart_from, summer }
import ./summers { invent_chart }

fn would_say(song: Song, news: News, chart: Chart = summer()) -> Bool {
  fair_remarks(chart).has(Remark { song, news })
}

test "an honor needs a runner-up" {
  expect would_say(f, :wins(3, :highest_entry))
  expect would_say(e, :enters(1)) and not would_say(e, :wins(1, :highest_entry))
}

test "never above a rival isn't said of a song that charted without it" {
  expect would_say(g, :never_above(f)) and would_say(d, :never_above(b))
  expect not would_say(e, :never_above(b))
}

test "a second spell at a position isn't counted from one" {
  chart = chart_from("AB AB BA AB AB AB", 2, 2) else panic("it keeps the rules")
  expect would_say(a, :stays(1, 1, 0), chart)
  expect not would_say(a, :stays(5, 1, 3), chart)
}

test "a swap is mentioned once" {
  expect would_say(a, :swaps(1, c)) and not would_say(c, :swaps(1, a))
}

test "the biggest climber is the one that a plain count finds" (seed: u32) {
  var rng = random.new(seed)
  chart = invent_chart(Shape { positions: 6, songs: 10 }, edit rng)
  remarks = fair_remarks(chart)
  for week in 1..6 {
    var climbs = List<(Int, Song)>()
    for from in 1..=6 {
      for to in 1..from {
        song = chart.song_at(week, to)
        if chart.song_at(week - 1, from) == song { climbs.push((from - to, song)) }
      }
    }

    ranked = climbs.sorted().reversed()
    expected: List<Song> = if ranked.size > 1 and ranked[0].0 > ranked[1].0 {
      [ranked[0].1]
    } else {
      []
    }

    named = remarks.filter(remark => remark.news == :wins(week, :biggest_climber))
    expect named.map(remark => remark.song) == expected
  }
}
