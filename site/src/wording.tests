import random
import ./chart { Shape, max_positions, max_songs }
import ./host { fair_remarks }
import ./listener { understand }
import ./samples { a, b }
import ./singles { letter_of }
import ./summers { invent_chart }

// A bare letter will do for a title, but for the listener, who'd find it in the host's own words.
const letters: List<Text> = List.filled_by(max_songs, song => letter_of(song))
const titles: List<Text> = letters.map(letter => "<{letter}>")

fn line_of(remark: Remark, variety: Size, names: [Text]) -> Text {
  pieces = line_for(remark, variety).map(piece => match piece {
    :words(words) => words
    :title(song, punctuation) => names[song] + punctuation
  })

  pieces.join("")
}

// Every way of saying this about A.
fn said(news: News) -> Text {
  remark = Remark { song: a, news }
  List.filled_by(ways_to_say(news).size, variety => line_of(remark, variety, letters)).join(" / ")
}

test "a move has its direction and its distance" {
  expect said(:moves(1, 2)) == "Up two places, here comes A. / A climbs two places this week."
  expect said(:moves(1, -1))
    == "Down one place, but still with us, it's A. / A slides one place down the chart."
  expect said(:moves(1, 0)) == "A is a non-mover. / A is right where we left it last week."
  expect said(:climbs(1)) == "A is on the way up this week. / Here's a climber for you, A."
  expect said(:falls(1)).starts_with("A is down on last week")
}

test "a streak counts the week that it began" {
  expect said(:stays(3, 2, 1))
    == "A third straight week at number two for A. / A is number two for the third week running."
}

test "a song and its rival are the right way round" {
  expect said(:replaces(1, b))
    == "A takes the spot that B had last week. / Where B stood last week, you'll now find A."
  expect said(:beats(1, b))
    == "Both are on the chart, but A is somewhere above B. / B makes the chart, though not as high as A."
  expect said(:just_beats(1, b))
    == "A is just one place above B. / One place behind A, and breathing down its neck, is B."
  expect said(:never_above(b))
    == "A was never above its great rival, B. / Try as it might, A never got above B."
}

test "positions and totals are spelled out" {
  expect said(:sits(1, 4)).starts_with("At number four,")
  expect said(:enters_at(1, 3)).starts_with("Straight in at number three,")
  expect said(:peaks(6)).starts_with("A peaked at number six.")
  expect said(:lasts(1)).starts_with("A spent exactly one week on the chart.")
  expect said(:reigns(2)) == "In all, A had two weeks at number one."
}

test "each honor goes by its own name" {
  expect said(:wins(1, :biggest_climber)).starts_with("This week's biggest climber is A!")
  expect said(:wins(1, :biggest_faller)).contains("biggest faller, it's A.")
  expect said(:wins(1, :highest_entry)).starts_with("This week's highest new entry is A.")
}

test "only an honor is called biggest or highest, and a line names just its own songs" (
  news: News,
) {
  // The host counts a streak only from an earlier week.
  if news is :stays(week, _, since) and since >= week { return }
  for way in ways_to_say(news) {
    expect (way.contains("biggest") or way.contains("highest")) == (news is :wins(_, _))
    expect way.has('$') and way.has('%') == (Remark { song: a, news }.rival() is not none)
  }
}

// All that the host could say of a song, on any chart.
fn all_news(song: Song) -> List<News> {
  var found = List<News>()
  for weeks in 1..=week_count { found.extend([News.lasts(weeks), :reigns(weeks)]) }
  for week in 1..week_count {
    found.extend([News.enters(week), :drops_out(week), :climbs(week), :falls(week)])
    for honor in Honor.all { found.push(:wins(week, honor)) }
    for distance in -5..=5 { found.push(:moves(week, distance)) }
  }

  for position in 1..=max_positions {
    found.extend([News.peaks(position), :sits(0, position)])
    for week in 1..week_count {
      found.extend([News.sits(week, position), :enters_at(week, position)])
      for since in 0..week { found.push(:stays(week, position, since)) }
    }
  }

  for rival in 0..max_songs {
    if rival == song { continue }
    found.push(:never_above(rival))
    for week in 0..week_count {
      found.extend([News.beats(week, rival), :just_beats(week, rival)])
    }

    for week in 1..week_count {
      found.extend([News.swaps(week, rival), :replaces(week, rival)])
    }
  }

  found
}

test "every way of saying every remark means just that remark" {
  song = each(0..max_songs)
  for news in all_news(song) {
    remark = Remark { song, news }
    for variety in 0..=ways_to_say(news).size {
      line = line_of(remark, variety, titles)
      expect (line, understand(line, remark.week(), titles)) == (line, remark)
    }
  }
}

test "the host has nothing to say that the test above leaves out" (seed: u32, song: Song) {
  var rng = random.new(seed)
  chart = invent_chart(Shape { positions: max_positions, songs: max_songs }, edit rng)
  covered = all_news(song)
  for remark in fair_remarks(chart) {
    if remark.song == song { expect covered.has(remark.news) }
  }
}
