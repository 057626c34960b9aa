// Makes a tape's puzzle. Puzzle.of has the last word on whether it has just one answer.
import random { Rng }
import ./chart { Chart }
import ./clues { Clue }
import ./host { fair_remarks, is_fair }
import ./options { Options }
import ./puzzle { Puzzle, lead_to, leave_only }
import ./remarks { News, Remark }
import ./solver { deduce }
import ./summers { invent_chart }
import ./tapes { Show, Tape }

// How often each show's host turns to each topic. The later the hour, the fewer plain numbers.
table Topic   | breakfast: Int | drivetime: Int | midnight: Int {
  position    | 5              | 1              | 1
  debut       | 4              | 2              | 1
  arrival     | 1              | 3              | 6
  departure   | 2              | 3              | 6
  direction   | 1              | 3              | 6
  distance    | 5              | 6              | 8
  climber     | 4              | 8              | 16
  other_honor | 3              | 6              | 14
  streak      | 4              | 2              | 1
  swap        | 3              | 4              | 6
  takeover    | 1              | 2              | 4
  order       | 1              | 2              | 3
  neighbors   | 2              | 3              | 4
  peak        | 1              | 3              | 8
  total       | 1              | 2              | 5
  rivalry     | 1              | 1              | 3
}

fn Topic.weight(self, show: Show) -> Int {
  match show {
    :breakfast => @breakfast
    :drivetime => @drivetime
    :midnight => @midnight
  }
}

fn topic_of(news: News) -> Topic {
  match news {
    :sits(_, _) => :position
    :enters_at(_, _) => :debut
    :enters(_) => :arrival
    :drops_out(_) => :departure
    :climbs(_) | :falls(_) => :direction
    :moves(_, _) => :distance
    :wins(_, honor) => if honor == :biggest_climber { :climber } else { :other_honor }
    :stays(_, _, _) => :streak
    :swaps(_, _) => :swap
    :replaces(_, _) => :takeover
    :beats(_, _) => :order
    :just_beats(_, _) => :neighbors
    :lasts(_) | :reigns(_) | :peaks(1) => :total
    :peaks(_) => :peak
    :never_above(_) => :rivalry
  }
}

// A summer is too dull to use unless it has all of these, and the host gets to them first.
const headlines: List<Topic> = [:climber, :rivalry, :peak, :swap, :streak]

// The headlines, and one remark to open week 1, are said whether or not they're needed.
const always_said = headlines.size + 1

pub fn make_puzzle(tape: Tape) -> Puzzle {
  claim result.shape() == tape.show.shape()
  claim every clue in result.clues { is_fair(clue.remark, result.answer) }

  var rng = random.new(tape.seed())
  loop {
    chart = invent_chart(tape.show.shape(), edit rng)
    remarks = fair_remarks(chart)
    if not headlines.all(topic => remarks.any(remark => topic_of(remark.news) == topic)) {
      continue
    }

    clues = say_enough(chart, running_order(remarks, tape.show, edit rng))
    var needed = without_spares(chart, clues)
    rng.shuffle(edit needed)
    return Puzzle.of(chart, needed) else panic("the remarks don't lead to their chart")
  }
}

// Puts all of the remarks in the order that the host would think of them.
fn running_order(remarks: [Remark], show: Show, edit rng: Rng) -> List<Remark> {
  claim every remark in result { remarks.has(remark) }

  var piles = Topic.all.map(topic => remarks.filter(remark => topic_of(remark.news) == topic))
  for edit pile in piles { rng.shuffle(edit pile) }

  hat = Topic.all.flat_map(topic => List.filled(topic.weight(show), topic))

  var order = List<Remark>()
  while order.size < remarks.size {
    invariant every pile in piles {
      every remark in pile { remarks.has(remark) }
    }

    topic = headlines.get(order.size) else hat[rng.below(hat.size)]
    if piles[Int(topic)].pop() is some(remark) { order.push(remark) }
  }

  // The tape shouldn't open with a week of silence.
  opener = order.find_where(remark => remark.week() == 0) else panic("week 1 has a number one")
  order.swap(headlines.size, opener)
  order
}

// Takes remarks until they settle the chart. They will, since every position has one to itself.
fn say_enough(chart: Chart, remarks: [Remark]) -> List<Clue> {
  claim every clue in result { remarks.has(clue.remark) }

  var clues = List<Clue>(), options = Options(chart.shape)
  for remark in remarks {
    clue = Clue(remark)
    is_dull = clue.verdict(options) == :kept or clues.any(said => is_echo(remark, said.remark))
    if is_dull and clues.size >= always_said { continue }

    clues.push(clue)
    deduce(edit options, chart.shape, clues)
    if leave_only(options, chart) { break }
  }

  clues
}

// Saying the same thing about the same two songs, week after week, is dull.
fn is_echo(remark: Remark, earlier: Remark) -> Bool {
  remark.rival() is some(rival)
    and earlier.names(remark.song)
    and earlier.names(rival)
    and topic_of(remark.news) == topic_of(earlier.news)
}

// Drops each clue that the rest can do without.
fn without_spares(chart: Chart, take clues: List<Clue>) -> List<Clue> {
  claim every clue in result { (old clues).has(clue) }

  for index in reverse always_said..clues.size {
    spare = clues.remove(index)
    if not lead_to(chart, clues) { clues.insert(index, spare) }
  }

  clues
}
