// Turns the host's remarks into facts, with nothing lost and nothing added.
import ./chart {
  Chart, LaterWeek, Place, Position, Song, Week, max_positions, max_songs, off_chart, week_count,
}
import ./facts { Band, Fact }
import ./options { Options, Spot }
import ./remarks { Honor, Remark }

// A remark, and the facts that it comes down to.
pub type Clue { pub readonly remark: Remark, pub readonly facts: List<Fact> }
  claim means(@remark, @facts)

pub spec fn all_hold(facts: [Fact], chart: Chart) -> Bool {
  every fact in facts { fact.holds(chart) }
}

spec fn means(remark: Remark, facts: [Fact]) -> Bool {
  every chart: Chart { remark.is_true_of(chart) == all_hold(facts, chart) }
}

pub fn Clue.new(remark: Remark) -> Clue { Clue { remark, facts: facts_of(remark) } }

pub type Verdict = open | kept | broken

// How the remark stands against a chart that's only partly known.
pub fn Clue.verdict(self, options: Options) -> Verdict {
  claim every chart: Chart {
    if options.admits(chart) and result != :open { @remark.is_true_of(chart) == (result == :kept) }
  }

  if @facts.any(fact => not fact.might_be(true, options)) { return :broken }
  if @facts.any(fact => fact.might_be(false, options)) { :open } else { :kept }
}

const on_chart = Band { best: 1, worst: max_positions }

fn only(place: Place) -> Band { Band { best: place, worst: place } }

fn at(song: Song, week: Week) -> Spot { Spot { song, week } }

fn facts_of(remark: Remark) -> List<Fact> {
  claim means(remark, result)

  song = remark.song
  match remark.news {
    :sits(week, position) => [:within(at(song, week), only(position))]
    :enters(week) => goes(song, week, only(off_chart), on_chart)
    :enters_at(week, position) => goes(song, week, only(off_chart), only(position))
    :drops_out(week) => goes(song, week, on_chart, only(off_chart))
    :climbs(week) => [:related(at(song, week), :above, at(song, week - 1))]
    :falls(week) => [:related(at(song, week - 1), :above, at(song, week))]
    :moves(week, distance) => [:related(at(song, week), :above_by(distance), at(song, week - 1))]
    :wins(week, honor) => wins(song, week, honor)
    :stays(week, position, since) => stays(song, week, position, since)
    :swaps(week, rival) => [replaces(song, rival, week), replaces(rival, song, week)]
    :replaces(week, rival) => [replaces(song, rival, week)]
    :beats(week, rival) => [:related(at(song, week), :above, at(rival, week))]
    :just_beats(week, rival) => [:related(at(song, week), :above_by(1), at(rival, week))]
    :peaks(position) => peaks(song, position)
    :lasts(weeks) => [:spends(song, on_chart, weeks, weeks)]
    :reigns(weeks) => [:spends(song, only(1), weeks, weeks)]
    :never_above(rival) => never_above(song, rival)
  }
}

fn goes(song: Song, week: LaterWeek, from: Band, to: Band) -> List<Fact> {
  [:within(at(song, week - 1), from), :within(at(song, week), to)]
}

fn replaces(song: Song, rival: Song, week: LaterWeek) -> Fact {
  :related(at(song, week), :above_by(0), at(rival, week - 1))
}

// No score is below 0, so a song that outscores all the others is in the running.
fn wins(song: Song, week: LaterWeek, honor: Honor) -> List<Fact> {
  claim means(Remark { song, news: :wins(week, honor) }, result)

  var facts = List<Fact>()
  for rival in 0..max_songs {
    invariant every chart: Chart {
      all_hold(facts, chart) == every other in 0..rival {
        other == song or honor.score_on(chart, other, week) < honor.score_on(chart, song, week)
      }
    }

    if rival != song { facts.push(:outscores(song, rival, week, honor)) }
  }

  facts
}

fn stays(song: Song, week: LaterWeek, position: Position, since: Week) -> List<Fact> {
  claim means(Remark { song, news: :stays(week, position, since) }, result)

  var facts = List<Fact>()
  if since > 0 { facts.push(:outside(at(song, since - 1), only(position))) }
  for held in since..week + 1 { facts.push(:within(at(song, held), only(position))) }

  facts
}

fn peaks(song: Song, position: Position) -> List<Fact> {
  claim means(Remark { song, news: :peaks(position) }, result)

  var facts: List<Fact> = [:spends(song, only(position), 1, week_count)]
  for week in 0..week_count {
    facts.push(:within(at(song, week), Band { best: position, worst: off_chart }))
  }

  facts
}

fn never_above(song: Song, rival: Song) -> List<Fact> {
  claim means(Remark { song, news: :never_above(rival) }, result)

  var facts = List<Fact>()
  for week in 0..week_count {
    facts.push(:related(at(song, week), :not_above, at(rival, week)))
  }

  facts
}
