import test_tabs { css, open_tab, wait }
import ./player { square }

with test_tabs

// Two tabs play in the first square of two tapes.
type OneOfTwo = Int where 0 <= it <= 1
type Deed = type_a | type_b | undo | redo | hint | change_tape
type Steps = List<(OneOfTwo, Deed)> where it.size <= 10

// What a tab should remember. A chart is the letter in that square, or else empty.
data Memory {
  tape: OneOfTwo,
  past: List<Text> = [],
  undone: List<Text> = [],
  has_hint: Bool = false,
}

// Returns the chart that the deed leaves on the tape that the tab was on.
fn Memory.after(edit self, deed: Deed, chart: Text) -> Text {
  match deed {
    :type_a | :type_b => {
      letter = if deed == :type_a { "A" } else { "B" }
      @past.push(chart)
      @undone.clear()
      return if chart == letter { "" } else { letter }
    }
    :undo => if @past.pop() is some(earlier) {
      @undone.push(chart)
      return earlier
    }
    :redo => if @undone.pop() is some(later) {
      @past.push(chart)
      return later
    }
    :hint => @has_hint = true
    :change_tape => self = Memory { tape: 1 - @tape }
  }

  chart
}

test "a tab keeps its moves and its hint until its tape is changed, or another tab changes its chart" (
  other_tape: OneOfTwo,
  steps: Steps,
) {
  set_time_limit(120s)
  var charts: List<Text> = ["", ""], memories = [Memory { tape: 0 }, Memory { tape: other_tape }]
  tabs = memories.map(memory => open_tab("/?show=breakfast&tape={memory.tape + 1}"))
  for (who, deed) in steps {
    played = copy memories[who].tape
    match deed {
      :type_a => tabs[who].press_in(square(1, 1), "a")
      :type_b => tabs[who].press_in(square(1, 1), "b")
      :undo => tabs[who].press("ctrl+z")
      :redo => tabs[who].press("ctrl+shift+z")
      :hint => tabs[who].press("?")
      :change_tape => tabs[who].click(if played == 0 { "Next tape" } else { "Previous tape" })
    }

    chart = memories[who].after(deed, charts[played])
    if chart != charts[played] {
      charts[played] = chart
      memories[who].has_hint = false
      if memories[1 - who].tape == played { memories[1 - who] = Memory { tape: played } }
    }

    wait(50ms)
    for index, tab in tabs {
      memory = memories[index]
      expect tab.texts(css(".placed text")).join("") == charts[memory.tape]
      expect tab.is_disabled("Undo") == memory.past.is_empty()
      expect tab.is_disabled("Redo") == memory.undone.is_empty()
      expect (tab.count(css(".hinted")) == 1) == memory.has_hint
    }
  }
}
