// Puts remarks into the host's words. However it's dressed up, a line says no more than its remark.
import ./chart { Song, Week, week_count }
import ./clues { Clue }
import ./remarks { Honor, News, Remark }

// A title holds on to the punctuation after it, so that a line doesn't break between them.
pub type Piece = words(Text) | title(song: Song, punctuation: Text)

// A remark, in the words that the host used for it.
pub data Saying { remark: Remark, pieces: List<Piece> }

// A tape's remarks, each put in a way that goes by its place on the tape.
pub fn script_for(clues: [Clue]) -> List<Saying> {
  var script = List<Saying>()
  for index, clue in clues {
    script.push(Saying { remark: clue.remark, pieces: line_for(clue.remark, index) })
  }

  script
}

// Different numbers for `variety` give different ways of saying the same thing.
fn line_for(remark: Remark, variety: Size) -> List<Piece> {
  ways = ways_to_say(remark.news)
  var pieces = List<Piece>(), words = ""
  for index, word in ways[variety % ways.size].words().list() {
    if index > 0 { words.push(' ') }
    if song_named_by(word, remark) is some(song) {
      pieces.push(:words(replace(edit words, "")))
      pieces.push(:title(song, word[1..]))
    } else {
      words.add(word)
    }
  }

  pieces.push(:words(words))
  pieces
}

// What a week's remarks are listed under. Those about the whole summer have no week.
pub fn heading_of(week: Week?) -> Text {
  if week is some(index) { "Week {index + 1}" } else { "All summer" }
}

fn song_named_by(word: Str, remark: Remark) -> Song? {
  if word.starts_with("$") { return remark.song }
  if word.starts_with("%") { remark.rival() } else { none }
}

const numbers: List<Text> = ["no", "one", "two", "three", "four", "five", "six"]
const ordinals: List<Text> = ["first", "second", "third", "fourth", "fifth", "sixth"]

pub fn counted(count: Int, noun: Str) -> Text {
  if count == 1 { "one {noun}" } else { "{numbers[count]} {noun}s" }
}

// A $ stands for the song, and a % for its rival.
fn ways_to_say(news: News) -> List<Text> {
  match news {
    :sits(_, 1) => [
      "Drum roll, please. Your number one is $!",
      "Top of the heap this week, it's $.",
    ]
    :sits(_, position) => [
      "At number {numbers[position]}, turn it up for $.",
      "That was $, this week's number {numbers[position]}.",
      "Number {numbers[position]} belongs to $.",
    ]
    :enters(_) => [
      "Say hello to a new entry, $.",
      "Hot off the press and new on the chart, it's $.",
    ]
    :enters_at(_, position) => [
      "Straight in at number {numbers[position]}, it's $!",
      "A new entry at number {numbers[position]} for $.",
    ]
    :drops_out(_) => [
      "Hankies out. $ has just dropped off the chart.",
      "$ was with us last week, and now it's gone.",
    ]
    :climbs(_) => ["$ is on the way up this week.", "Here's a climber for you, $."]
    :falls(_) => [
      "$ is down on last week, but still on the chart.",
      "$ slips, but it hasn't left us.",
    ]
    :moves(_, distance) => ways_to_move(distance)
    :wins(_, honor) => ways_to_honor(honor)
    :stays(week, position, since) => [
      "A {ordinals[week - since]} straight week at number {numbers[position]} for $.",
      "$ is number {numbers[position]} for the {ordinals[week - since]} week running.",
    ]
    :swaps(_, _) => [
      "$ and % have swapped places.",
      "Do-si-do! $ and % trade places this week.",
      "It's a straight swap between $ and %.",
    ]
    :replaces(_, _) => [
      "$ takes the spot that % had last week.",
      "Where % stood last week, you'll now find $.",
    ]
    :beats(_, _) => [
      "Both are on the chart, but $ is somewhere above %.",
      "% makes the chart, though not as high as $.",
    ]
    :just_beats(_, _) => [
      "$ is just one place above %.",
      "One place behind $, and breathing down its neck, is %.",
    ]
    :peaks(1) => ["$ made it all the way to number one.", "$ had its turn at the very top."]
    :peaks(position) => [
      "$ peaked at number {numbers[position]}.",
      "$ got to number {numbers[position]}, and no higher.",
    ]
    :lasts(weeks) if weeks == week_count => ["$ was on the chart for all six weeks."]
    :lasts(weeks) => [
      "$ spent exactly {counted(weeks, "week")} on the chart.",
      "All told, $ lasted {counted(weeks, "week")} on the chart.",
    ]
    :reigns(weeks) => ["In all, $ had {counted(weeks, "week")} at number one."]
    :never_above(_) => [
      "$ was never above its great rival, %.",
      "Try as it might, $ never got above %.",
    ]
  }
}

fn ways_to_move(distance: Int) -> List<Text> {
  places = counted(distance.abs(), "place")
  if distance > 0 {
    return ["Up {places}, here comes $.", "$ climbs {places} this week."]
  }

  if distance < 0 {
    return ["Down {places}, but still with us, it's $.", "$ slides {places} down the chart."]
  }

  ["$ is a non-mover.", "$ is right where we left it last week."]
}

fn ways_to_honor(honor: Honor) -> List<Text> {
  match honor {
    :biggest_climber => [
      "This week's biggest climber is $!",
      "Hold on to your hats for $, the week's biggest climber.",
    ]
    :biggest_faller => [
      "Still on the chart, but the week's biggest faller, it's $.",
      "Ouch. Of the songs still with us, $ has the biggest fall.",
    ]
    :highest_entry => [
      "This week's highest new entry is $.",
      "$ lands as the highest of our new entries.",
    ]
  }
}

const openers: List<Text> = [
  "It's a scorcher out there, folks.",
  "Live from the end of the pier.",
  "Somebody's left a kayak in reception.",
  "A gull has got into the studio again.",
  "Hello to all on the coast road.",
  "Rain stopped play, but not the music.",
  "My producer is asleep. Let's go!",
  "Mind the jellyfish, bathers.",
  "The fan is broken and so is the kettle.",
  "Happy birthday to Gran in chalet nine.",
  "Sand in the turntable, so bear with me.",
  "Keep those postcards coming.",
  "Don't touch that dial.",
]

// How the host opens a show. It never says anything about the chart.
pub fn small_talk(variety: Size) -> Text { openers[variety % openers.size] }
