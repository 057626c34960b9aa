// Reads the host's English back into remarks, as a player would. It shares nothing with
// wording.stet. When the host learns a new line, add it here by what its words mean.
import ./chart { Song, Week }
import ./remarks { News, Remark }

// A line with X and Y for its titles, in the order that they're said, P for a position and N for
// a count of places or weeks.
data Heard { pattern: Text, songs: List<Song>, position: Int = 0, count: Int = 0 }

// What a line says, under that week's heading, or under "All summer" if there's no week.
pub fn understand(line: Str, week: Week?, titles: [Text]) -> Remark {
  heard = hear(line, titles)
  remark = if week is some(now) { of_the_week(heard, now) } else { of_the_summer(heard) }
  remark else panic("the listener doesn't know what this means: {line}")
}

fn hear(line: Str, titles: [Text]) -> Heard {
  var mentions = List<(Int, Song)>()
  for song, title in titles {
    if line.find_bytes(title) is some(at) { mentions.push((at, song)) }
  }

  songs = mentions.sorted().map(((_, song)) => song)
  var heard = Heard { pattern: line, songs }
  for index, song in songs { _ = heard.blank_out(titles[song], ["X", "Y"][index]) }
  for number in 1..=6 {
    word = "one two three four five six".words().list()[number - 1]
    ordinal = "first second third fourth fifth sixth".words().list()[number - 1]
    plural = if number == 1 { "" } else { "s" }
    if heard.blank_out("number {word}", "number P") { heard.position = number }
    if heard.blank_out("Number {word}", "Number P") { heard.position = number }
    if heard.blank_out("{word} place{plural}", "N places") { heard.count = number }
    if heard.blank_out("{word} week{plural}", "N weeks") { heard.count = number }
    if heard.blank_out(ordinal, "Nth") { heard.count = number }
  }

  heard
}

// Returns whether the words were there.
fn Heard.blank_out(edit self, words: Str, blank: Str) -> Bool {
  were_there = @pattern.contains(words)
  @pattern = @pattern.replace(words, blank)
  were_there
}

fn Heard.of_x(self, news: News) -> Remark { Remark { song: @songs[0], news } }

fn Heard.of_y(self, news: News) -> Remark { Remark { song: @songs[1], news } }

fn of_the_week(heard: Heard, week: Week) -> Remark? {
  (x, y) = (try heard.songs.first(), try heard.songs.last())
  (p, n) = (heard.position, heard.count)
  match heard.pattern {
    "Top of the heap this week, it's X." => heard.of_x(:sits(week, 1))
    "Drum roll, please. Your number P is X!" | "At number P, turn it up for X."
      | "That was X, this week's number P." | "Number P belongs to X." => heard.of_x(:sits(week, p))
    "Say hello to a new entry, X." | "Hot off the press and new on the chart, it's X." =>
      heard.of_x(:enters(week))
    "Straight in at number P, it's X!" | "A new entry at number P for X." =>
      heard.of_x(:enters_at(week, p))
    "Hankies out. X has just dropped off the chart."
      | "X was with us last week, and now it's gone." => heard.of_x(:drops_out(week))
    "X is on the way up this week." | "Here's a climber for you, X." => heard.of_x(:climbs(week))
    "X is down on last week, but still on the chart." | "X slips, but it hasn't left us." =>
      heard.of_x(:falls(week))
    "Up N places, here comes X." | "X climbs N places this week." => heard.of_x(:moves(week, n))
    "Down N places, but still with us, it's X." | "X slides N places down the chart." =>
      heard.of_x(:moves(week, -n))
    "X is a non-mover." | "X is right where we left it last week." => heard.of_x(:moves(week, 0))
    "This week's biggest climber is X!"
      | "Hold on to your hats for X, the week's biggest climber." =>
        heard.of_x(:wins(week, :biggest_climber))
    "Still on the chart, but the week's biggest faller, it's X."
      | "Ouch. Of the songs still with us, X has the biggest fall." =>
        heard.of_x(:wins(week, :biggest_faller))
    "This week's highest new entry is X." | "X lands as the highest of our new entries." =>
      heard.of_x(:wins(week, :highest_entry))
    "X and Y have swapped places." | "Do-si-do! X and Y trade places this week."
      | "It's a straight swap between X and Y." => heard.of_x(:swaps(week, y))
    "X takes the spot that Y had last week." => heard.of_x(:replaces(week, y))
    "Where X stood last week, you'll now find Y." => heard.of_y(:replaces(week, x))
    "Both are on the chart, but X is somewhere above Y." => heard.of_x(:beats(week, y))
    "X makes the chart, though not as high as Y." => heard.of_y(:beats(week, x))
    "X is just N places above Y." if n == 1 => heard.of_x(:just_beats(week, y))
    "One place behind X, and breathing down its neck, is Y." => heard.of_x(:just_beats(week, y))
    "A Nth straight week at number P for X." | "X is number P for the Nth week running." =>
      heard.of_x(:stays(week, p, week + 1 - n))
    else => none
  }
}

fn of_the_summer(heard: Heard) -> Remark? {
  (y, p, n) = (try heard.songs.last(), heard.position, heard.count)
  match heard.pattern {
    // Without "and no higher", getting to a position is a peak only at the top.
    "X made it all the way to number P." if p == 1 => heard.of_x(:peaks(1))
    "X had its turn at the very top." => heard.of_x(:peaks(1))
    "X peaked at number P." | "X got to number P, and no higher." => heard.of_x(:peaks(p))
    "X was on the chart for all N weeks." if n == 6 => heard.of_x(:lasts(6))
    "X spent exactly N weeks on the chart." | "All told, X lasted N weeks on the chart." =>
      heard.of_x(:lasts(n))
    "In all, X had N weeks at number P." if p == 1 => heard.of_x(:reigns(n))
    "X was never above its great rival, Y." | "Try as it might, X never got above Y." =>
      heard.of_x(:never_above(y))
    else => none
  }
}
